# Reviews

## 2027-01-08, at 636a8df

One bug. Positions are (x, y, heading), in a hall from (0, 0) to (60000, 20000). A straight of length n has the
ends a (0, 0, 180) and b (n, 0, 0). A double also has a second track, from c (0, 100, 180) to d (n, 100, 0).
Each is 1000 long unless the case says otherwise.

### Bug: an old request with `connect_missing` carries off a section that another planner has placed since

- **Input.** Ann places the straight A at (5000, 5000, 0), and reads revision 3. Bob, also a planner, brings the
  straight B and places it at (6030, 5000, 0), as a section of its own. Ann sends revision 3 with the edits
  `[{"type":"connect_missing"},{"type":"lift","module":A}]`.
- **Right answer.** 409 `moved_since` at `edits[1]`, with nothing changed. README.md says that edits are refused if
  they'd place, turn or lift a module that a planner has moved since. Ann never saw or named B, and it wasn't
  spare when it was joined on. NOTES.md says that an old `connect_missing` joins sections unknowingly, "whatever
  has changed since". Sent in a second request from revision 3, the same `lift` does get `moved_since`.
- **What it did.** 200, with both modules spare and the problem `empty_hall`, so Bob's placing is lost. With a
  `turn` of A by 90 instead, B is swung to (5000, 6000, 90), and no problem is listed.
- Rule 8 isn't broken, since Ann saw only one section. The test "an old edit can follow a connect_missing that joins
  nothing which stood apart" expects today's answer. If the owner wants that, README.md has to say so.

### For the owner to decide

These follow the ticket or NOTES.md, but could hurt a user. Each was seen.

1. **Should `connect_missing` take the closest end?** NOTES.md asks this, and says that a wrong pair shows as
   `loop_does_not_meet`. It doesn't always show.
   - X is a double whose tracks are 33 mm apart, as in a small scale, at (5000, 5000, 0). The straight Y is at
     (6000, 5033, 0), rail to rail with X.d. The edit joins Y.a to X.b, the other track, and moves Y by 33 mm.
     No problem is listed, and the layout can be marked ready.
   - With a second such double as Y, at (7000, 5033, 180), both tracks meet exactly. They're joined crosswise,
     which leaves a gap of 66 mm.
   - Place a double S of 30 mm, and connect X.b to S.a and Y.a to S.b, where X and Y are doubles. The edit joins
     S.c to S.d, and Y.c to X.d, though each end exactly meets another. With S 4 mm long, no problem shows.
2. **Should the smaller section be the one that moves?** In one request, place a straight at (5000, 5000, 0), then
   place another at (35000, 5000, 4), and then connect 29 more in a line from the first. `connect_missing` keeps the
   lone module still and swings the whole line, whose first module goes 2 m, to (5073, 2907, 4). That's the
   section of `from`, as the ticket asks, but the planner doesn't choose which end is `from`.
3. **Should a new hall name the revision that it was based on?** Bob adds a pillar under a module, which gets
   `on_obstacle`. Ann, who hasn't seen it, sends a `PATCH` with just corrected `walls`. The pillar is gone without
   warning, and the layout can be marked ready.

### What else was tried, with no bug found

All of it was over HTTP, against the built program.
- About 42,000 drawn requests on 605 layouts, with every kind of edit, corrections, withdrawals and old revisions.
  A separate model agreed on positions at joints, missing joints, reversing loops, feeds, reversers and
  `max_train_mm`. No refused request changed anything.
- `connect_missing` against connecting the listed pairs by hand, on 1,500 layouts around 40 mm, 5°, a heading
  of 0 and negative coordinates. Walls and overlaps at 2 and 3 mm.
- 500 modules of 32 corners, 8 ends and 32 tracks, with 1,996 joints: requests of 100 edits took about 0.3 s at
  most. Correcting or deleting a module in 20 such layouts took under 0.6 s. On a contrived heap of 4,000 open
  ends, one `connect_missing` took 0.1 s, and a request of 100 hit the 1 s limit and got 422.
- Eight callers at once, a kill while they were busy, and then the same idempotency keys again: each request
  counted just once. A second process on the same data, and a journal cut short, are refused with a clear message.
- A stranger, an exhibitor and a dismissed member. Misspelled, null, repeated and out-of-range fields, odd names,
  and outlines with no area.
