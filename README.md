# Modular Railway Hall Plan

The members of a model railway society each own a few track modules, and join them into one railway for an
exhibition. This HTTP service lets them plan that railway before the day. Owners measure their modules, and
planners say which ends are joined. After each edit, the service works out where every module stands. It
reports modules that hit a wall or each other, loops that don't meet, and loops that would short the power.
It then gives an assembly list, which says how to set the railway up and wire it.

## Terms

- A *module* is one board. It has an outline, some *ends* where other modules can be joined to it, and tracks.
- A *layout* is the plan for one hall. Every change gives it a new *revision* number.
- A *joint* joins two ends. An *insulated* joint has a gap in both rails, so it passes no power.
- A *section* is a group of modules that are joined together, or one module by itself. It moves as a whole.
- A module is *spare* if it has been brought to a layout, but doesn't stand in the hall.
- A *district* is all the track that's connected without a gap. Its *borders* are the joints between it and
  other districts.
- A *feed* is a district's connection to the power supply. Each district needs its own, and the assembly list
  says which rail is to be positive.
- A *reversing loop* turns a train round, and so connects the left rail to the right. It needs two insulated
  joints, since a train's wheels bridge one. It also needs a *reverser*, which is a device that swaps a
  district's polarity as a train passes.

## Running it

    stet build
    tmp/main

The service listens on `HOST` (127.0.0.1) and `PORT` (8080), and keeps its data in the folder `DATA` (data/).
Anyone who can reach it may sign up, and it has no rate limit, so it's meant for a club's own network.

## A first layout

This example plans a turnout whose two legs are joined by a loop. Start the service on an empty data folder,
and run the example in another shell. It needs curl and Python.

Lengths are whole millimeters. Headings are degrees counterclockwise from the x axis, to three places, and
an end's heading points out of its module. First Ann signs up, registers two modules and brings them to a
new layout.

```sh
api() { curl -s -X "$1" "127.0.0.1:8080$2" -H "Authorization: Bearer $token" ${3:+--json "$3"}; }
field() { python3 -c "import json, sys; print(json.load(sys.stdin)['$1'])"; }
problems() { python3 -c "import json, sys; print([p['type'] for p in json.load(sys.stdin)['problems']])"; }
token=$(curl -s 127.0.0.1:8080/join --json '{"name":"ann","password":"a long password"}' | field token)

turnout=$(api POST /modules '{"name":"Turnout",
  "outline":[{"x":0,"y":-200},{"x":1000,"y":-200},{"x":1000,"y":200},{"x":0,"y":200}],
  "ends":{"stem":{"x":0,"y":0,"heading":180},
    "north":{"x":1000,"y":100,"heading":0},"south":{"x":1000,"y":-100,"heading":0}},
  "tracks":[{"from":"stem","to":"north"},{"from":"stem","to":"south"}]}' | field id)
loop=$(api POST /modules '{"name":"Loop",
  "outline":[{"x":0,"y":-1000},{"x":2000,"y":-1000},{"x":2000,"y":1000},{"x":0,"y":1000}],
  "ends":{"north":{"x":0,"y":100,"heading":180},"south":{"x":0,"y":-100,"heading":180}},
  "tracks":[{"from":"north","to":"south","length_mm":5000}]}' | field id)

show=/layouts/$(api POST /layouts '{"name":"Spring show","hall":{"walls":
  [{"x":0,"y":0},{"x":9000,"y":0},{"x":9000,"y":6000},{"x":0,"y":6000}]}}' | field id)
api PUT $show/modules/$turnout
api PUT $show/modules/$loop
```

Next she stands the turnout in the hall and joins the loop to it. The service reports a reversing loop, so she
insulates both joints, and marks the layout ready. Each request names the revision that she last saw.

```sh
revision() { api GET $show | field revision; }
north='"from":{"module":"'$loop'","end":"north"},"to":{"module":"'$turnout'","end":"north"}'
south='"from":{"module":"'$loop'","end":"south"},"to":{"module":"'$turnout'","end":"south"}'

api POST $show/edits '{"revision":'$(revision)',"edits":[
  {"type":"place","module":"'$turnout'","at":{"x":2000,"y":3000,"heading":0}},
  {"type":"connect",'$north'},{"type":"connect",'$south'}]}' | problems
api POST $show/edits '{"revision":'$(revision)',"edits":[
  {"type":"insulate",'$north'},{"type":"insulate",'$south'}]}' | problems
api POST $show/ready '{"revision":'$(revision)'}' | field ready
```

```text
['reversing_loop']
[]
True
```

Finally she prints the main parts of the assembly list.

```sh
api GET $show/assembly | python3 -c '
import json, sys
assembly = json.load(sys.stdin)
for step in assembly["steps"]:
    print("{name}, from {owner}, at ({at[x]}, {at[y]})".format(**step))
    for joint in step["joints"]:
        print("  join {from[end]} to {to[end]}, insulated: {insulated}".format(**joint))
    for end, feed in step["feeds"].items():
        print("  feed", end, "from district {district}, left rail positive: {left_rail_positive}".format(**feed))
for name in "ready", "reversing_districts", "facing_reversers", "max_train_mm":
    print(name, assembly[name])
print("open_ends", [end["end"] for end in assembly["open_ends"]])'
```

```text
Turnout, from ann, at (2000, 3000)
  feed stem from district 1, left rail positive: True
  feed north from district 1, left rail positive: False
  feed south from district 1, left rail positive: False
Loop, from ann, at (3000, 3000)
  join north to north, insulated: True
  join south to south, insulated: True
  feed north from district 2, left rail positive: True
  feed south from district 2, left rail positive: False
ready True
reversing_districts [2]
facing_reversers []
max_train_mm 5000
open_ends ['stem']
```

This is what to look for in an assembly list:
- Check that `ready` is true. If it isn't, either `problems` says what's wrong, or no planner has marked this
  revision.
- Set the modules up in the order of `steps`. Each step says where its module stands, and which joints connect it
  to the modules that are already up.
- Wire each end as its `feeds` say. An end's left rail is the one on the left, looking out of the module.
- Feed each of the `reversing_districts` through a reverser. Here that's the loop. At any joint in
  `facing_reversers`, set one of the two reversers to switch first.
- Run no train that's longer than `max_train_mm`, and protect the `open_ends`, where a train could run off.

## What's proved, and what's tested

The short answer is that the main rules about joints and about being ready are proved, and that the geometry is
only tested.

- **It's proved** that no end has two partners, and that withdrawing a module keeps the other modules' joints.
  It's proved that a refused change leaves a layout as it was. And it's proved that no layout is marked ready
  with a problem that the service has found, or with a reversing loop that has fewer than two insulated joints,
  going by the tracks that owners declare and the joints that planners make.
- **It's only tested** that modules stand where they should, and that walls and overlaps are noticed. The same
  goes for the assembly list's feeds, for when an old edit is refused, for what each role may do, and for
  surviving a crash.

The proofs go by the positions, gaps, angles, districts and track lengths that the service works out, and working
those out is only tested. [The checks in full](#the-checks-in-full) has the rest.

## Routes

A layout's members each have a role. The *organizer* started it, a *planner* may edit it, and an *exhibitor* may
see it and bring modules to it. The organizer is also a planner.

| Route | Who | What |
|-|-|-|
| `POST /join`, `/login` | anyone | Get a `token`, by `name` and `password`. Every other route but `GET /healthz` needs one |
| `POST /logout` | a member | End that token, and no other |
| `POST`, `GET /modules` | a member | Register a module, or list your own |
| `GET`, `PUT`, `PATCH`, `DELETE /modules/:id` | its owner | Changes reach every layout. A patch such as `{"ends":{"north":{"x":1003}}}` keeps the other measurements |
| `POST`, `GET /layouts` | a member | Start a layout as its organizer, or list yours. Pass `next` as `?from=` for more |
| `GET /layouts/:id` | any role | Its `revision`, `ready`, `longest_train_mm`, `problems`, `loops`, `joints`, and where its `modules` are |
| `GET /layouts/:id/assembly` | any role | The `steps` in building order, with owners, joints and power feeds, and the `reversing_districts`, `facing_reversers`, `longest_train_mm`, `max_train_mm`, `open_ends` and `spare_modules` |
| `GET /layouts/:id/members` | any role | Who takes part |
| `PUT /layouts/:id/modules/:module` | its owner, in any role | Bring a module. It's spare until it's placed, or connected to one in the hall |
| `DELETE /layouts/:id/modules/:module` | its owner, or a planner | Withdraw it |
| `POST /layouts/:id/edits` | a planner | Apply all of the `edits` or none, and get the recalculated layout |
| `POST /layouts/:id/ready` | a planner | Mark the latest `revision` ready, if it has no problems |
| `PATCH /layouts/:id` | a planner | Replace the `name`, the `hall` or the `longest_train_mm`, and keep any that's left out |
| `POST /layouts/:id/members` | the organizer | Give a member, by `name`, the `role` of `planner` or `exhibitor` |
| `DELETE /layouts/:id/members/:member` | the organizer, or that member | Remove them, by id, along with their modules |
| `DELETE /layouts/:id` | the organizer | Delete it |

A change that the layout refuses gets 409, with a code in `error`. For an edit, `field` has its position.

A `hall` in a `PATCH` needs its `walls`. If it leaves out `obstacles`, the existing ones stay, and if it gives
them, they replace them all. A layout's `PATCH` may also name a `revision`. If that isn't the latest, it gets 409
`changed_since`, and changes nothing. Without one, the last planner wins.

## Modules

A module's `tracks` are the ways that a train can run, between its ends or the buffer stops that it
names in `buffers`. A turnout is two tracks from one end. A track with `"has_reverser":true` is cut off
at both ends, and switches its own polarity.

An end may lie up to 100 mm outside its module's outline, measured to the nearest point. Registering or
correcting a module gets 400, and changes nothing, if any end would lie further out. A module that was saved
before this rule can be used as before, but any correction has to leave all of its ends within the limit.

## Edits

In this table, `from` and `to` are ends, as in the example.

| `type` | Fields | What it does |
|-|-|-|
| `place` | `module`, `at` | Stands the module there, and its section with it |
| `turn` | `module`, `degrees` | Turns its section counterclockwise about the module's origin |
| `lift` | `module` | Takes its section out of the hall, still joined |
| `connect` | `from`, `to`, optionally `insulated` | Joins two free ends. The section of `from` moves, unless only it is in the hall |
| `connect_missing` | optionally `insulated` | Connects the ends of each `missing_joint`, even past the 100 that are listed |
| `disconnect` | `from`, `to` | Undoes that joint |
| `insulate` | `from`, `to`, optionally `insulated` | Insulates that joint, or with `false` bridges it again |
| `replace` | `ends`, a list of `from` and `to` | Cuts a section out at each `from`, and gives those joints to each `to`. Only the neighbor at the first joint is sure to stay still. Swapping a section's own ends turns it end for end |

`connect_missing` goes by the layout at that point in the request. It chooses pairs by smallest `gap_mm`, then
smallest `angle`, then listed order, and skips any with an end that's already taken. It then does what a
`connect` of each chosen `from` and `to` would, in listed order. So the section of `from` moves, even if it's
the larger. Ends that only come near as it moves a section stay open. With nothing to connect, it's still
accepted. **Roughly placed modules can still be joined to the wrong track,** if that one is closer, so check
the joints where tracks lie close together.

### When several planners edit at once

Edits are merged into the layout as it is now, even if their `revision` is an old one. They're refused if an end
that they need is no longer free, or if a joint that they name is gone. A `replace` names only one end of each
joint, and takes whichever neighbor is there now.

An old `place`, `turn`, `lift` or `replace` is refused with `moved_since` for any of three reasons:
- A planner has moved or replaced its module since. Joining two sections in the hall counts as moving all of both.
- It would take along a section that its planner saw standing apart.
- It would take along a module of another section, which a planner has since put in the hall or moved.

The planner should then look at the layout again. **An old edit does take along spare modules that have since been
joined to its own section. And a `disconnect` and a `lift` take the whole section if another joint still holds it.**
NOTES.md has the details.

## Problems

A layout that has a problem isn't `ready`, even if an earlier build marked it. For the list of layouts,
the service surveys each marked layout as it starts.

| `type` | What it means |
|-|-|
| `empty_hall` | No module stands in the hall |
| `separate_sections` | The hall holds more than one section |
| `outside_walls` | A module goes beyond the hall's `walls` |
| `on_obstacle` | A module stands on one of the hall's `obstacles`, which are outlines by name |
| `overlap` | Two modules stand on the same piece of floor |
| `too_crowded` | So many outlines are heaped or nested that some weren't checked, so spread them out |
| `loop_does_not_meet` | The two ends of the joint that closes a loop are too far apart, or at too great an angle |
| `missing_joint` | Two open ends in the hall nearly meet |
| `reversing_loop` | A loop would short the power |
| `train_too_long` | The longest train doesn't fit a reversing loop, or a module's own reverser |

To cure a reversing loop, insulate two joints on it. Leaving a joint out doesn't cure one, if its two ends still
stand rail to rail.

Two open ends *nearly meet* if their `gap_mm` is at most 40 and their `angle` at most 5°, both measured as for a
loop. Each pair is listed once, as `from` and `to`, and only the first 100 are listed. Ends that are further apart
are taken as meant to be open.

## The longest train

A train with lit coaches bridges every insulated joint under it at once. So a layout has a
`longest_train_mm`, from 0 to 30,000. It's 0 unless it's given when the layout is started, or a planner
sets it by `PATCH`. A track may have a `length_mm`, from 1 to 1,000,000. Without one, it counts as the
straight distance between its ends, rounded down.

A *run* goes along a track, through the joint at its end, and on along any track of the partner end. It
never turns back, so it can't go straight from one leg of a turnout to the other. Open ends and buffer
stops halt it. A district is *cramped* if a run from one of its borders to a different one is shorter than
the longest train. That run may lie inside or outside the district, and may cross other insulated joints.
A run exactly as long as the train is long enough.

`train_too_long` is listed for each of these in the hall, with its `modules`, up to 100 in all:
- A reversing loop that passes through cramped districts alone. Move its insulated joints further apart.
- A module with a `has_reverser` track that's shorter than the train, and is joined at both ends.

The assembly list's `max_train_mm` is the limit to post in the yards. It's the longest train that would
get no `train_too_long`, whatever is set now. While a `reversing_loop` is listed, the limit is 0, and no
`train_too_long` is listed.

**The rule for cramped districts errs on the safe side.** It counts any two borders, even two that a train
could bridge without a short. **So do unmeasured curves,** which count as shorter than they are. Measuring
them may raise the limit.

## Reversers

Wherever opposite rails meet between two districts, `reversing_districts` names at least one of them, to
be fed through a polarity reverser. Two districts face each other if an insulated joint lies between
them. At any joint in the hall, insulated or not, a `has_reverser` track that ends there faces the partner
end's district, and any other such track at the partner end.

Reversers that face each other can both switch at once, and then the short stays. So no named district faces
another, or a `has_reverser` track, if any choice of uncramped districts on the same feeds avoids that in the
whole hall. Failing that, the named districts are still kept from facing each other, if they can be. Two
`has_reverser` tracks that face each other can't be helped, and don't affect the choice.

`facing_reversers` has each joint where any reversers still face, once, in the form and order of the
layout's `joints`. **Set one reverser of each such pair to switch first.** They don't keep a layout from
being ready.

No cramped district is named. The feeds and reversers are those for a train of 0, unless that would name
one. Other districts then get the reversers, and if opposite rails would meet between two cramped districts,
polarities change too. **So take a new assembly list after changing the train.** While `train_too_long` or
`reversing_loop` is listed, the feeds and reversers are those for a train of 0.

## The checks in full

### What's proved

These are proved about modules and joints:
- No end has two partners, and every joint is between two different ends that the layout has. Modules
  are kept by id, so none can appear twice.
- Withdrawing modules removes just those modules and their joints. Every other joint, and every other
  module's measurements, stay as they were.
- A layout takes a module or a correction unless that would make 501 modules or remove a joined end. It
  then has those measurements, and the other modules keep theirs.
- A new name, hall or train changes no module, joint or position. No other change alters the train.
- A change that a layout refuses leaves it as it was.

These are proved about edits:
- An edit that's accepted does just this to the joints. `place`, `turn` and `lift` change none, and nor
  does a correction. `connect` adds its joint, `disconnect` removes its joint, and `insulate` sets that
  joint's insulation. `replace` joins each neighbor to its new end, with the insulation that it had.
- `connect_missing` keeps every existing joint, with its insulation, and adds its own after them, insulated
  as asked. It only joins ends that were open, in the hall and nearly meeting just before it.
- A request of several edits changes no measurements, and keeps every joint that none of its edits names,
  with its insulation. Unless it has a `connect_missing`, it makes only the joints that it asks for.
- `connect`, `connect_missing`, `disconnect` and `insulate` never get `moved_since`.

These are proved about being ready:
- A layout can be marked ready just when the planner names its latest revision, and no problem is found
  in it. Any change to its name, hall, train, modules or joints makes a new revision that isn't ready.
- No change leaves a layout ready with a reversing loop that has fewer than two insulated joints, going
  by the tracks and reversers that owners declare and the joints that planners make. The proof takes a
  reversing loop to be one with an odd number of tracks and joints, and src/wiring.stet says why.
- No layout is marked ready while two open ends in the hall nearly meet.
- A layout and its assembly list say `ready` just when it's marked and they list no problem, whichever
  build marked it.

These are proved about reversers and trains:
- The choice of reversers starts from the borders that were found, and from the districts that were found to face
  a module's own reverser. It names at least one side of each border where opposite rails meet, and no district
  without such a border. No two named districts face each other, unless some would in every choice of uncramped
  districts on the same feeds. None faces a module's own reverser, unless every such choice has a district that
  faces a reverser of either kind.
- Unless it lists `train_too_long` or `reversing_loop`, an assembly list gives no cramped district a reverser.
- An assembly list without a `reversing_loop` has `train_too_long` just when `longest_train_mm` exceeds
  `max_train_mm`. With a `reversing_loop`, it has no `train_too_long`, and a limit of 0.

### What's checked as the service runs

Before every save, the service checks that only its owner changes a module, that new measurements have no end
more than 100 mm outside the outline, and that every layout has the latest measurements. It also checks that only
those who take part change a layout, and that only its organizer gives out roles.

Whenever it chooses reversers, it checks that each border with opposite rails has an uncramped side.

### What's only tested

These files in src/ test drawn cases against plain models.

| File | What it tests |
|-|-|
| moving.tests | Every module stands where it should after each kind of edit, a withdrawal or a correction |
| merging.tests | A valid request is accepted, and makes all of its edits in order. An old `place`, `turn`, `lift` or `replace` is refused when it has to be, and a harmless one does what it would from the latest revision |
| polygon.tests | An end is taken as near enough to its outline just when it is |
| clearance.tests | Walls, obstacles and overlaps are reported, for concave outlines at any angle |
| open_ends.tests | Just the open ends that nearly meet are listed, each pair once |
| edits.tests | `connect_missing` passes over a pair only for one that shares an end with it and is at least as close. It joins and moves just what connecting the chosen pairs would |
| wiring.tests | The loops that the proof takes to be reversing are just those that short, in a model of single rails |
| assembly.tests | The list can be built in its order. If no reversing loop is reported, its feeds and reversers leave no short, with or without a train on one gap. Open ends that meet count as a joint would |
| runs.tests | A district is taken as cramped only if it is |
| trains.tests | The correct loops and modules are listed as `train_too_long`, and `max_train_mm` is the correct limit |
| reversers.tests | The correct borders and facing districts are found, and the list shows the choice with the feeds that it was made for. The correct side gets each reverser, and `facing_reversers` has just the joints where reversers face. A train changes feeds and reversers only if it has to |
| reversers.tests | The reversers can be set to avoid a short, wherever the longest train that fits stands. That model leaves out a module's own reversers, whose lengths trains.tests covers |

The rest is tested by examples, most of them on a simulated server (src/main.tests and src/scenes/). They test
when a loop meets, and that the routes pass a layout what was sent and reply with what it holds. They test what
each role may see and do, and that no reply gives away a member's other modules and layouts. They also test that
accepted changes survive crashes and power cuts, and that the list of layouts agrees about `ready` on an earlier
build's data.

NOTES.md has the tolerances, the limits and the other details.
