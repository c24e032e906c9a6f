# Modular Railway Hall Plan

An HTTP service in which a model railway society plans a layout from its members' modules. Owners
measure their modules, and planners connect, turn and replace whole sections. After each edit, the
service derives every position from the joints, and checks walls, overlaps, loop closure and track
polarity. It then gives an assembly list.

    stet build
    tmp/main

It listens on `HOST` (127.0.0.1) and `PORT` (8080), and keeps its data in the folder `DATA` (data/).
It has no rate limit, and is meant for a club's own network.

## A first layout

Lengths are whole millimeters. Headings are degrees counterclockwise from the x axis, to three
places, and an end's heading points out of its module.

```sh
field() { python3 -c "import json, sys; print(json.load(sys.stdin)['$1'])"; }
api() { curl -s -X "$1" "127.0.0.1:8080$2" -H "Authorization: Bearer $token" ${3:+--json "$3"}; }
token=$(curl -s 127.0.0.1:8080/join --json '{"name":"ann","password":"a long password"}' | field token)

straight='{"name":"Halt",
  "outline":[{"x":0,"y":-200},{"x":1000,"y":-200},{"x":1000,"y":200},{"x":0,"y":200}],
  "ends":{"west":{"x":0,"y":0,"heading":180},"east":{"x":1000,"y":0,"heading":0}},
  "tracks":[{"from":"west","to":"east"}]}'
a=$(api POST /modules "$straight" | field id)
b=$(api POST /modules "$straight" | field id)

show=/layouts/$(api POST /layouts '{"name":"Spring show","hall":{"walls":
  [{"x":0,"y":0},{"x":9000,"y":0},{"x":9000,"y":6000},{"x":0,"y":6000}]}}' | field id)
api PUT $show/modules/$a
api PUT $show/modules/$b
api POST $show/edits '{"revision":3,"edits":[
  {"type":"place","module":"'$a'","at":{"x":1000,"y":1000,"heading":30}},
  {"type":"connect","from":{"module":"'$b'","end":"west"},"to":{"module":"'$a'","end":"east"}}]}'
api POST $show/ready '{"revision":4}'
api GET $show/assembly
```

A module's `tracks` are the ways that a train can run, between its ends or the buffer stops that it
names in `buffers`. A turnout is two tracks from one end. A track with `"has_reverser":true` is cut off
at both ends, and switches its own polarity. A hall may also have `obstacles`, which are outlines by name.

An end may lie up to 100 mm outside its module's outline, measured to the nearest point. Registering or
correcting a module gets 400, and changes nothing, if any end would lie further out. A module that was saved
before this rule can be used as before, but any correction has to leave all of its ends within the limit.

## Routes

| Route | Who | What |
|-|-|-|
| `POST /join`, `/login`, `/logout` | anyone | Accounts. Every other route but `GET /healthz` needs the token |
| `POST`, `GET /modules` | a member | Register a module, or list your own |
| `GET`, `PUT`, `PATCH`, `DELETE /modules/:id` | its owner | Changes reach every layout. A patch such as `{"ends":{"east":{"x":1003}}}` keeps the other measurements |
| `POST`, `GET /layouts` | a member | Start a layout as its organizer, or list yours. Pass `next` as `?from=` for more |
| `GET /layouts/:id` | any role | Its `revision`, `ready`, `longest_train_mm`, `problems`, `loops`, `joints`, and where its `modules` are |
| `GET /layouts/:id/assembly` | any role | The `steps` in building order, with owners, joints and power feeds, and the `reversing_districts`, `facing_reversers`, `longest_train_mm`, `max_train_mm`, `open_ends` and `spare_modules` |
| `GET /layouts/:id/members` | any role | Who takes part |
| `PUT /layouts/:id/modules/:module` | its owner, in any role | Bring a module. It's spare until it's placed, or connected to one in the hall |
| `DELETE /layouts/:id/modules/:module` | its owner, or a planner | Withdraw it |
| `POST /layouts/:id/edits` | a planner | Apply all of the `edits` or none, and get the recalculated layout |
| `POST /layouts/:id/ready` | a planner | Mark the latest `revision` ready, if it has no problems |
| `PATCH /layouts/:id` | a planner | Replace the `name`, the `hall` or the `longest_train_mm`, and keep any that's left out |
| `POST /layouts/:id/members` | the organizer | Give a member, by `name`, the `role` of `planner` or `exhibitor` |
| `DELETE /layouts/:id/members/:member` | the organizer, or that member | Remove them, by id, along with their modules |
| `DELETE /layouts/:id` | the organizer | Delete it |

The organizer is also a planner. A change that the layout refuses gets 409, with a code in `error`, and
for an edit its position in `field`.

A `hall` in a `PATCH` needs its `walls`. If it leaves out `obstacles`, the existing ones stay, and if it gives
them, they replace them all. A layout's `PATCH` may also name a `revision`. If that isn't the latest, it gets 409
`changed_since`, and changes nothing. Without one, the last planner wins.

The problems are `empty_hall`, `separate_sections`, `outside_walls`, `on_obstacle`, `overlap`,
`too_crowded`, `loop_does_not_meet`, `missing_joint`, `reversing_loop` and `train_too_long`. To cure a
reversing loop, insulate two joints on it. Leaving a joint out doesn't cure one, if its two ends still
stand rail to rail. `too_crowded` means that so many outlines are heaped or nested that some weren't
checked, so spread them out.

A `missing_joint` is two open ends in the hall that nearly meet: their `gap_mm` is at most 40 and their
`angle` at most 5°, both measured as for a loop. Each pair is listed once, as `from` and `to`, and only the
first 100 are listed. Ends that are further apart are taken as meant to be open.

A layout that has a problem isn't `ready`, even if an earlier build marked it. For the list of layouts,
the service surveys each marked layout as it starts.

## The longest train

A train with lit coaches bridges every insulated joint under it at once. So a layout has a
`longest_train_mm`, from 0 to 30,000. It's 0 unless it's given when the layout is started, or a planner
sets it by `PATCH`. A track may have a `length_mm`, from 1 to 1,000,000. Without one, it counts as the
straight distance between its ends, rounded down.

A *run* goes along a track, through the joint at its end, and on along any track of the partner end. It
never turns back, so it can't go straight from one leg of a turnout to the other. Open ends and buffer
stops halt it. A *district* is all the track that's connected without a gap, and its *borders* are the
joints between it and another. It's *cramped* if a run from one of its borders to a different one is
shorter than the longest train. That run may lie inside or outside the district, and may cross other
insulated joints. A run exactly as long as the train is long enough.

`train_too_long` is listed for each of these in the hall, with its `modules`, up to 100 in all:
- A reversing loop that passes through cramped districts alone. Move its insulated joints further apart.
- A module with a `has_reverser` track that's shorter than the train, and is joined at both ends.

The assembly list's `max_train_mm` is the limit to post in the yards. It's the longest train that would
get no `train_too_long`, whatever is set now. While a `reversing_loop` is listed, the limit is 0, and no
`train_too_long` is listed.

**The rule for cramped districts errs on the safe side.** It counts any two borders, even two that a train
could bridge without a short. **So do unmeasured curves,** which count as shorter than they are. Measuring
them may raise the limit.

## Reversers

Wherever opposite rails meet between two districts, `reversing_districts` names at least one of them, to
be fed through a polarity reverser. Two districts face each other if an insulated joint lies between
them. At any joint in the hall, insulated or not, a `has_reverser` track that ends there faces the partner
end's district, and any other such track at the partner end.

Reversers that face each other can both switch at once, and then the short stays. So no named district faces
another, or a `has_reverser` track, if any choice of uncramped districts on the same feeds avoids that in the
whole hall. Failing that, the named districts are still kept from facing each other, if they can be. Two
`has_reverser` tracks that face each other can't be helped, and don't affect the choice.

`facing_reversers` has each joint where any reversers still face, once, in the form and order of the
layout's `joints`. **Set one reverser of each such pair to switch first.** They don't keep a layout from
being ready.

No cramped district is named. The feeds and reversers are those for a train of 0, unless that would name
one. Other districts then get the reversers, and if opposite rails would meet between two cramped districts,
polarities change too. **So take a new assembly list after changing the train.** While `train_too_long` or
`reversing_loop` is listed, feeds and reversers don't allow for the train.

## Edits

A section is a group of joined modules. Below, `from` and `to` are ends, as in the example.

| `type` | Fields | What it does |
|-|-|-|
| `place` | `module`, `at` | Stands the module there, and its section with it |
| `turn` | `module`, `degrees` | Turns its section counterclockwise about the module's origin |
| `lift` | `module` | Takes its section out of the hall, still joined |
| `connect` | `from`, `to`, optionally `insulated` | Joins two free ends. The section of `from` moves, unless only it is in the hall |
| `connect_missing` | optionally `insulated` | Connects the ends of each `missing_joint`, even past the 100 that are listed |
| `disconnect` | `from`, `to` | Undoes that joint |
| `insulate` | `from`, `to`, optionally `insulated` | Insulates that joint, or with `false` bridges it again |
| `replace` | `ends`, a list of `from` and `to` | Cuts a section out at each `from`, and gives those joints to each `to`. Only the neighbor at the first joint is sure to stay still. Swapping a section's own ends turns it end for end |

`connect_missing` goes by the layout at that point in the request. It chooses pairs by smallest `gap_mm`, then
smallest `angle`, then listed order, and skips any with an end that's already taken. It then does what a
`connect` of each chosen `from` and `to` would, in listed order. So the section of `from` moves, even if it's
the larger. Ends that only come near as it moves a section stay open. With nothing to connect, it's still
accepted. **Roughly placed modules can still be joined to the wrong track,** if that one is closer, so check
the joints where tracks lie close together.

Edits are merged into the layout as it is now, even if their `revision` is an old one. They're refused
if an end that they need is no longer free, if a joint that they name is gone, or if they'd place, turn,
lift or replace a module that a planner has moved or replaced since (`moved_since`). A `replace` names
only one end of each joint, and takes whichever neighbor is there now. Joining two sections in the hall
counts as moving all of both, so a planner who saw them apart can't move both by naming one. Nor can they
after a `connect_missing` in the same request, unless it's from the latest revision.

An old `place`, `turn`, `lift` or `replace` also gets `moved_since` if it would take along a module that a planner
has since put in the hall or moved, and that stood in another section when the request arrived. That's any
section in the hall but that of the edit's `module`, or of a replacement's `from`. **An old edit does take
along spare modules that have since been joined to its own section. And a `disconnect` and a `lift` take the
whole section if another joint still holds it.** NOTES.md has the details.

## What's proved, and what's tested

The proofs go by the positions, gaps, angles, districts and track lengths that the service works out. Working
those out is only tested. So is that the routes pass a layout what was sent, and reply with what it holds.

Proved, about modules and joints:
- No end has two partners, and every joint is between two different ends that the layout has. Modules
  are kept by id, so none can appear twice.
- Withdrawing modules removes just those modules and their joints. Every other joint, and every other
  module's measurements, stay as they were.
- A layout takes a module or a correction unless that would make 501 modules or remove a joined end. It
  then has those measurements, and the other modules keep theirs.
- A new name, hall or train changes no module, joint or position. No other change alters the train.
- A change that a layout refuses leaves it as it was.

Proved, about edits:
- An edit that's accepted does just this to the joints. `place`, `turn` and `lift` change none, and nor
  does a correction. `connect` adds its joint, `disconnect` removes its joint, and `insulate` sets that
  joint's insulation. `replace` joins each neighbor to its new end, with the insulation that it had.
- `connect_missing` keeps every existing joint, with its insulation, and adds its own after them, insulated
  as asked. It only joins ends that were open, in the hall and nearly meeting just before it. That it misses
  none, and takes the closest of several near ends, is only tested.
- A request of several edits changes no measurements, and keeps every joint that none of its edits names,
  with its insulation. Unless it has a `connect_missing`, it makes only the joints that it asks for.
- `connect`, `connect_missing`, `disconnect` and `insulate` never get `moved_since`.

That a valid request is accepted, and makes all of its edits in order, is only tested.

Proved, about being ready:
- A layout can be marked ready just when the planner names its latest revision, and no problem is found
  in it. Any change to its name, hall, train, modules or joints makes a new revision that isn't ready.
- No change leaves a layout ready with a reversing loop that has fewer than two insulated joints, going
  by the tracks and reversers that owners declare and the joints that planners make. The proof takes a
  reversing loop to be one with an odd number of tracks and joints (src/wiring.stet says why). That these
  are just the loops that short is only tested, against a model of single rails.
- No layout is marked ready while two open ends in the hall nearly meet.
- A layout and its assembly list say `ready` just when it's marked and they list no problem, whichever
  build marked it. That the list of layouts agrees is only tested, on an earlier build's data.

Proved, about reversers and trains:
- The service chooses a reverser for at least one side of each joint where opposite rails meet between two
  districts, and none for a district without such a joint. No two of those face each other, unless some would
  in every choice of uncramped districts on the same feeds. None faces a module's own reverser, unless every such
  choice has a district that faces a reverser of either kind. Finding those joints, and the districts that face
  a module's own, is only tested. So is that the assembly list shows this choice with the feeds that it was made
  for. That each joint with opposite rails has an uncramped side is checked on every call.
- Unless it lists `train_too_long` or `reversing_loop`, an assembly list gives no cramped district a reverser.
- An assembly list without a `reversing_loop` has `train_too_long` just when `longest_train_mm` exceeds
  `max_train_mm`. With a `reversing_loop`, it has no `train_too_long`, and a limit of 0. That the limit is
  otherwise the right one is only tested.

Checked before every save: only its owner changes a module, new measurements have no end more than 100 mm
outside the outline, every layout has the latest measurements, only those who take part change a layout, and
only its organizer gives out roles.

Only tested, on drawn cases against plain models:
- Where every module stands after each kind of edit, a withdrawal or a correction (src/moving.tests).
- Whether an end is near enough to its outline (src/polygon.tests).
- Walls, obstacles and overlaps, for concave outlines at any angle (src/clearance.tests).
- That the assembly list can be built in its order, and that its feeds and reversers leave no short, with
  or without a train on one gap, if no reversing loop is reported (src/assembly.tests).
- That the reversers can be set to avoid a short, wherever the longest train that fits stands
  (src/reversers.tests). That model leaves out a module's own reversers, whose lengths are tested next.
- Which loops and modules are listed as `train_too_long`, and what the limit is (src/trains.tests).
- That a district is taken as cramped only if it is (src/runs.tests), and that a train changes feeds and
  reversers only if it has to (src/reversers.tests).
- Which side of a gap gets the reverser, and that `facing_reversers` has just the joints where reversers
  face, a module's own included (src/reversers.tests).
- That just the open ends which nearly meet are listed, each pair once (src/open_ends.tests).
- That `connect_missing` passes over a pair only for one that shares an end with it and is at least as close,
  and joins and moves just what connecting the chosen pairs would (src/edits.tests).
- That open ends which meet count as a joint would, for reversing loops and feeds (src/assembly.tests).
- When an old `place`, `turn`, `lift` or `replace` has to be refused, and that a harmless old edit does
  what it would from the latest revision (src/merging.tests).

Only tested, by examples and on a simulated server: when a loop meets, what each role may see and do, that
no reply gives away a member's other modules and layouts, and that accepted changes survive crashes and
power cuts.

NOTES.md has the tolerances and the limits.
