# Notes

## Open questions
- If a named district has to face a reverser somewhere, should the list still avoid what it can elsewhere?
  Rule 12 is taken to be about the whole hall, so one such joint can bring back others that could be avoided.
  All of them are in `facing_reversers`.
- Does a `has_reverser` track face the district at its own end, as inside a wye? The ticket only has it face
  the partner end's, so nothing is listed if that end is open, or insulated from a district with no reverser.

## Rules that always hold
1. A module appears at most once in a layout.
2. An end has at most one partner, which is a real end of a module in the same layout.
3. A layout is never marked ready with an uninsulated reversing loop.
4. Withdrawing a module keeps every connection between the modules that it leaves behind.
5. "Ready" is about the plan that the planner saw: any later change takes the mark away.
6. Only its owner changes a module's measurements, and every layout uses the latest ones.
7. Edits that were accepted aren't lost, and edits that were refused change nothing.
8. A planner who last saw two separate sections in the hall never moves or lifts both by naming one.
   Edits of a joint are the exception: a `connect` moves the section of `from` as it is now.
9. A replacement never moves the neighbor at its first joint, if that neighbor is in the hall.
10. A layout is never ready while two open ends in the hall nearly meet.
11. A layout in which the running program finds a problem is never shown as ready, whichever build
    marked it. Its revision and plan stay as they were.
12. The assembly list never puts reversers face to face when another choice of uncramped districts on the
    same feeds would avoid it. That includes a named district that faces a `has_reverser` track.
13. A ready layout, wired as its list says, has a setting of its reversers that avoids a short, wherever
    one train of up to `longest_train_mm` stands.
14. A layout without a `reversing_loop` has `train_too_long` just when `longest_train_mm` exceeds
    `max_train_mm`.
15. `connect_missing` only joins ends that were open, in the hall and nearly meeting just before it.
16. `connect_missing` keeps every existing joint, with its insulation.
17. `connect_missing` passes over a pair only for one that shares an end with it and is at least as close.
18. A ready layout's assembly list warns of every joint where two reversers face each other, a module's own
    included.
19. An old `place`, `turn`, `lift` or `replace` never carries off a separate section that a planner has put
    in the hall or moved since.

## Other rules
- A reversing loop counts as insulated only with two insulated joints, since a train's wheels bridge one.
- A loop meets within 5 mm and 0.5°.
- Anyone may sign up, and sees only their own modules and the layouts that they take part in.
- A ready layout is one railway, so the hall holds exactly one section. Open ends and spare modules are
  allowed, but an uninsulated reversing loop in a spare section isn't.
- A loop's whole error shows at its newest joint, with the gap rounded to a millimeter.
- A module may press 2 mm into a wall, an obstacle or another module, or 10 mm into one that it's
  joined to. It's reported if a point on either's edge is further than that inside the other, and not if
  moving it that far would clear it. A case between those may go either way.
- The plan is flat, so a bridge has to be a single module.
- When a request leaves in one section modules that stood in the hall in different sections just before
  it, every module of that section counts as moved, even one that kept its place. Joining spare modules
  to a section doesn't count as moving the modules that were standing.
- A module that a replacement names in a `from` counts as moved, even if it's spare or kept its place.
- An old edit also gets `moved_since` if it would take along a section that its planner saw standing
  apart: one that left the hall and was then joined on as a spare, one that's joined to a replacement,
  or one that the same request connects to unknowingly. A `connect` by itself is never refused for that.
- For rule 19, a `place`, `turn` or `lift` takes along its whole section, even if it moves nothing. A `replace`
  takes along just the modules that it moves or lifts, including one that it names in a `to`. The section of
  any of its `from` ends counts as its own.
- `connect_missing` chooses all of its pairs first, and then does what a `connect` of each would, in order.
  So it joins a pair even if an earlier one has pulled it apart, and is itself never refused for being old.
- From the latest revision, `connect_missing` counts as naming the sections that it joins, so the request
  may go on to move them. From an old one it joins them unknowingly, whatever has changed since, so a later
  edit that would take along one that stood apart gets `moved_since`.
- For a section that was lifted and then joined on, rule 8 wins: a planner who saw it standing gets
  `moved_since`, and one who saw it spare doesn't. Old plans aren't kept, so a harmless old edit can be
  refused too, but only if a module that has been joined on since stood in a hall of several sections at
  that revision, or did so before it and on 16 separate occasions after.
- An old `replace` takes whichever neighbor is there now, even if its planner saw another.
- A layout remembers the last 1,000 modules that stood in it while it had several sections. For an edit
  as old as one that it has forgotten, every module counts as having stood apart.
- After a withdrawal or a disconnection, the sections stay where they stood. If that opens a loop that
  didn't meet, its gap closes instead.
- After a correction, one module of the section stays still, usually the one last placed or turned.
- After a replacement, the rest of the section follows from the neighbor at the first joint, whether or
  not a loop met before or meets afterward.
- A correction can't remove an end that's joined in any layout. Saving the same measurements again
  leaves layouts ready, though it gets 400 if they have an end too far outside the outline.
- Any accepted edit or `PATCH` of a layout takes the ready mark away, even one that changes nothing.
- A repeated `idempotency-key` gets the first reply, which is about the revision that it names. But if
  that marked a layout which had a problem when the program last started, the request runs again.
- A buffer stop that has an end's name is that end.
- Power passes through every joint that isn't insulated, and every track, however the turnouts are set.
  Each district needs its own feed. An end's left rail is the one on the left, looking out of the module.
- Going through the joints in order, a reverser goes to the side with fewer ends, unless that's cramped
  or only the other keeps every named district from facing a reverser. If no choice does that for the whole
  hall, modules' own reversers are left out of account. If there's still none, it goes to that side unless
  it's cramped.
- A `has_reverser` track whose two ends are joined to each other doesn't face itself.
- Polarities depend on the train only if those for a train of 0 would make opposite rails meet between two
  cramped districts. Any district's may then change. The districts and their numbers never depend on it.
- While `train_too_long` or `reversing_loop` is listed, feeds and reversers are those for a train of 0.
- A run may go along a `has_reverser` track, and may come back over its own track by way of a loop.
- Reversing loops that share a district may each be listed as `train_too_long`. Those that take the
  shortest trains come first. A module is listed once, however many of its own reversers are too short.
- A `length_mm` may be less than the straight distance. A null one is unmeasured, and a null
  `longest_train_mm` in a `PATCH` keeps the train, as a null `name` keeps the name. A null `revision` names
  none, but null `obstacles` get 400.
- The two open ends of one very short module can be a missing joint.
- Two open ends that meet as closely as a loop has to are wired as a joint that isn't insulated, so they
  can close a reversing loop. They're still listed as open, halt a run, and don't make one section of
  two. Ends that only nearly meet pass no power.
- Only the first 100 overlaps and the first 100 reversing loops are listed.
- The search for walls, obstacles and overlaps has a limit on its work, and reports `too_crowded` if it
  reaches it. 500 curved modules of 32 corners, packed with no aisles, take under a quarter of it.
- Names aren't verified, even if they look like e-mail addresses. Accounts can't be deleted, and a
  layout's organizer can't leave it.
- There's no rate limit. A reply of up to 1 MiB is kept for a day for each `idempotency-key`. When memory
  is short, a repeat may get 409 `already_done` instead, and isn't made twice.
- A member has up to 1,000 modules and organizes up to 100 layouts. A layout has up to 500 modules and
  64 obstacles. A module has up to 8 ends, 8 buffer stops and 32 tracks, and is in up to 20 layouts. An
  outline has up to 32 corners, within a kilometer of its origin each way. A request has up to 100
  edits, and a replacement up to 32 ends.
