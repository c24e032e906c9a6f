# Notes

README.md explains the terms, and gives the rules that aren't here.

## Rules that always hold
1. A module appears at most once in a layout.
2. An end has at most one partner, which is a real end of a module in the same layout.
3. Withdrawing a module keeps every connection between the modules that it leaves behind.
4. Only its owner changes a module's measurements, and every layout uses the latest ones.
5. Edits that were accepted aren't lost, and edits that were refused change nothing.
6. A replacement never moves the neighbor at its first joint, if that neighbor is in the hall.
7. `connect_missing` only joins ends that were open, in the hall and nearly meeting just before it. It keeps
   every existing joint, with its insulation, and passes over a pair only for one that shares an end with
   it and is at least as close.
8. An old `place`, `turn`, `lift` or `replace` never carries off a separate section unawares. A planner who
   last saw two sections in the hall never moves or lifts both by naming one, and never takes along a
   separate section that a planner has put in the hall or moved since.
9. "Ready" is about the plan that the planner saw. Any later change takes the mark away, even an accepted
   edit or `PATCH` of the layout that changes nothing.
10. A layout is never ready with an uninsulated reversing loop, with two open ends in the hall that nearly
    meet, or with any other problem that the running program finds. If an earlier build marked such a
    layout, it's shown as not ready, and its revision and plan stay as they were.
11. A ready layout, wired as its list says, has a setting of its reversers that avoids a short, wherever
    one train of up to `longest_train_mm` stands.
12. The assembly list never has a named district face a reverser, a module's own included, when another choice
    of uncramped districts on the same feeds would avoid that in the whole hall. So one facing joint that
    can't be avoided may bring back others. The list warns of every joint where two reversers face.
13. A layout without a `reversing_loop` has `train_too_long` just when `longest_train_mm` exceeds
    `max_train_mm`.

## Other rules

### When an old edit gets `moved_since`
Only a `place`, `turn`, `lift` or `replace` gets it, so a `connect` moves the section of `from` as it is now.
There are three reasons, of which the last two keep rule 8.
- **Its own module has been moved since.** For a `replace`, that's the module of any `from`.
  - When a request leaves in one section modules that stood in the hall in different sections just before
    it, every module of that section counts as moved, even one that kept its place. Joining spare modules
    to a section doesn't count as moving the modules that were standing.
  - A module that a replacement names in a `from` counts as moved, even if it's spare or kept its place.
- **It would take along a section that its planner saw standing apart.**
  - That section may have left the hall and then been joined on as a spare. A planner who saw it standing is
    refused, and one who saw it spare isn't. It may also be joined to a replacement, or be one that the same
    request connects to unknowingly.
  - From the latest revision, `connect_missing` counts as naming the sections that it joins, so the request
    may go on to move them. From an old one it joins them unknowingly, whatever has changed since.
  - Old plans aren't kept, so a harmless old edit can be refused too. That happens only if a module that has
    been joined on since stood in a hall of several sections at that revision, or did so before it and on 16
    separate occasions after.
  - A layout remembers the last 1,000 modules that stood in it while it had several sections. For an edit
    as old as one that it has forgotten, every module counts as having stood apart.
- **It would take along a module that has been put in the hall or moved since,** and that stood in another
  section than the edit's own when the request arrived.
  - A `place`, `turn` or `lift` takes along its whole section, even if it moves nothing.
  - A `replace` takes along just the modules that it moves or lifts, including one that it names in a `to`.
    The section of any of its `from` ends counts as its own.

### What moves
- After a withdrawal or a disconnection, the sections stay where they stood. If that opens a loop that
  didn't meet, its gap closes instead.
- After a correction, one module of the section stays still, usually the one last placed or turned.
- After a replacement, the rest of the section follows from the neighbor at the first joint, whether or
  not a loop met before or meets afterward.
- `connect_missing` chooses all of its pairs first, so it joins a pair even if an earlier one has pulled it apart.

### Problems
- A ready layout is one railway, so the hall holds exactly one section. Open ends and spare modules are
  allowed, but an uninsulated reversing loop in a spare section isn't.
- A loop meets within 5 mm and 0.5°. Its whole error shows at its newest joint, with the gap rounded to a
  millimeter.
- The two open ends of one very short module can be a missing joint.
- A module may press 2 mm into a wall, an obstacle or another module, or 10 mm into one that it's
  joined to. It's reported if a point on either's edge is further than that inside the other, and not if
  moving it that far would clear it. A case between those may go either way.
- The plan is flat, so a bridge has to be a single module.
- The search for walls, obstacles and overlaps has a limit on its work, and reports `too_crowded` if it
  reaches it. 500 curved modules of 32 corners, packed with no aisles, take under a quarter of it.
- Only the first 100 overlaps and the first 100 reversing loops are listed.
- Reversing loops that share a district may each be listed as `train_too_long`. Those that take the
  shortest trains come first. A module is listed once, however many of its own reversers are too short.

### Power, reversers and trains
- Power passes through every joint that isn't insulated, and every track, however the turnouts are set.
- Two open ends that meet as closely as a loop has to are wired as a joint that isn't insulated. They're still
  listed as open, halt a run, and don't make one section of two. Ends that only nearly meet pass no power.
- Going through the joints in order, a reverser goes to the side with fewer ends, unless that's cramped
  or only the other keeps every named district from facing a reverser. If no choice does that for the whole
  hall, modules' own reversers are left out of account. If there's still none, it goes to that side unless
  it's cramped. A buffer stop counts as an end here.
- A `has_reverser` track doesn't face the district at its own end. Nor does it face itself, if its two ends are
  joined to each other.
- When the train changes polarities, any district's may change. The districts and their numbers never do.
- A run may go along a `has_reverser` track, and may come back over its own track by way of a loop.

### Measurements and requests
- A buffer stop that has an end's name is that end.
- A `length_mm` may be less than the straight distance, and a null one is unmeasured.
- A correction can't remove an end that's joined in any layout. Saving the same measurements again
  leaves layouts ready.
- In a layout's `PATCH`, a null `name`, `hall`, `longest_train_mm` or `revision` counts as left out, but null
  `obstacles` get 400.
- A repeated `idempotency-key` gets the first reply, which is about the revision that it names. But if
  that marked a layout which had a problem when the program last started, the request runs again.
- A reply of up to 1 MiB is kept for a day for each `idempotency-key`. When memory is short, a repeat may get
  409 `already_done` instead, and isn't made twice.

### Members and limits
- A member sees only their own modules and the layouts that they take part in.
- Names aren't verified, even if they look like e-mail addresses. Accounts can't be deleted, and a
  layout's organizer can't leave it.
- A member has up to 1,000 modules and organizes up to 100 layouts. A layout has up to 500 modules and
  64 obstacles. A module has up to 8 ends, 8 buffer stops and 32 tracks, and is in up to 20 layouts. An
  outline has up to 32 corners, within a kilometer of its origin each way. A request has up to 100
  edits, and a replacement up to 32 ends.
