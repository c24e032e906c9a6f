# Reviews

## 2027-01-08, at 636a8df

One bug. Positions are (x, y, heading), in a hall from (0, 0) to (60000, 20000). A straight of length n has the
ends a (0, 0, 180) and b (n, 0, 0). A double also has a second track, from c (0, 100, 180) to d (n, 100, 0).
Each is 1000 long unless the case says otherwise.

### Bug: an old request with `connect_missing` carries off a section that another planner has placed since

- **Input.** Ann places the straight A at (5000, 5000, 0), and reads revision 3. Bob, also a planner, brings the
  straight B and places it at (6030, 5000, 0), as a section of its own. Ann sends revision 3 with the edits
  `[{"type":"connect_missing"},{"type":"lift","module":A}]`.
- **Right answer.** 409 `moved_since` at `edits[1]`, with nothing changed. README.md says that edits are refused if
  they'd place, turn or lift a module that a planner has moved since. Ann never saw or named B, and it wasn't
  spare when it was joined on. NOTES.md says that an old `connect_missing` joins sections unknowingly, "whatever
  has changed since". Sent in a second request from revision 3, the same `lift` does get `moved_since`.
- **What it did.** 200, with both modules spare and the problem `empty_hall`, so Bob's placing is lost. With a
  `turn` of A by 90 instead, B is swung to (5000, 6000, 90), and no problem is listed.
- Rule 8 isn't broken, since Ann saw only one section. The test "an old edit can follow a connect_missing that joins
  nothing which stood apart" expects today's answer. If the owner wants that, README.md has to say so.

### For the owner to decide

These follow the ticket or NOTES.md, but could hurt a user. Each was seen.

1. **Should `connect_missing` take the closest end?** NOTES.md asks this, and says that a wrong pair shows as
   `loop_does_not_meet`. It doesn't always show.
   - X is a double whose tracks are 33 mm apart, as in a small scale, at (5000, 5000, 0). The straight Y is at
     (6000, 5033, 0), rail to rail with X.d. The edit joins Y.a to X.b, the other track, and moves Y by 33 mm.
     No problem is listed, and the layout can be marked ready.
   - With a second such double as Y, at (7000, 5033, 180), both tracks meet exactly. They're joined crosswise,
     which leaves a gap of 66 mm.
   - Place a double S of 30 mm, and connect X.b to S.a and Y.a to S.b, where X and Y are doubles. The edit joins
     S.c to S.d, and Y.c to X.d, though each end exactly meets another. With S 4 mm long, no problem shows.
2. **Should the smaller section be the one that moves?** In one request, place a straight at (5000, 5000, 0), then
   place another at (35000, 5000, 4), and then connect 29 more in a line from the first. `connect_missing` keeps the
   lone module still and swings the whole line, whose first module goes 2 m, to (5073, 2907, 4). That's the
   section of `from`, as the ticket asks, but the planner doesn't choose which end is `from`.
3. **Should a new hall name the revision that it was based on?** Bob adds a pillar under a module, which gets
   `on_obstacle`. Ann, who hasn't seen it, sends a `PATCH` with just corrected `walls`. The pillar is gone without
   warning, and the layout can be marked ready.

### What else was tried, with no bug found

All of it was over HTTP, against the built program.
- About 42,000 drawn requests on 605 layouts, with every kind of edit, corrections, withdrawals and old revisions.
  A separate model agreed on positions at joints, missing joints, reversing loops, feeds, reversers and
  `max_train_mm`. No refused request changed anything.
- `connect_missing` against connecting the listed pairs by hand, on 1,500 layouts around 40 mm, 5°, a heading
  of 0 and negative coordinates. Walls and overlaps at 2 and 3 mm.
- 500 modules of 32 corners, 8 ends and 32 tracks, with 1,996 joints: requests of 100 edits took about 0.3 s at
  most. Correcting or deleting a module in 20 such layouts took under 0.6 s. On a contrived heap of 4,000 open
  ends, one `connect_missing` took 0.1 s, and a request of 100 hit the 1 s limit and got 422.
- Eight callers at once, a kill while they were busy, and then the same idempotency keys again: each request
  counted just once. A second process on the same data, and a journal cut short, are refused with a clear message.
- A stranger, an exhibitor and a dismissed member. Misspelled, null, repeated and out-of-range fields, odd names,
  and outlines with no area.

## 2027-01-08, second review, at cb3f6be

Two bugs. The hall and modules are as above, and the curve and fork are those of TICKET.md. Ann and Bob are planners.

### Bug 1: the assembly list needlessly puts a reverser face to face with a module's own, and doesn't warn

- **Input.** In a layout with a train of 3000, T is a fork, A a straight of 800, C and F straights, and B, D and E
  curves. R is a straight of 3000 whose track has `"has_reverser":true`. Place T at (5000, 5000, 0). Connect A.a to
  T.b, insulated, then B.a to A.b, C.a to B.b, D.a to C.b, E.a to D.b, F.a to E.b, then F.b to T.c, insulated, and
  R.b to T.a. Mark it ready, and get the assembly list.
- **Right answer.** `reversing_districts` is `[2]`, the loop from A to F, which isn't cramped and is beside no
  reverser. Rule 12 says that the list never puts reversers face to face when another choice on the same feeds would
  avoid it. README.md says why: both can switch at once, and the short stays.
- **What it did.** `reversing_districts` is `[1]`, which is T and the end R.b, so only R's own gap lies between the
  two reversers. The layout is ready and `facing_reversers` is empty, so nobody is told to set one to switch first.
  With a train of 0 it's the same, even if R.b to T.a is insulated.
- Two modules' own reversers get no warning either: use that loop without R or insulation, with a train of 1000, and
  give E and F `has_reverser`.
- README.md defines facing only between districts, and that much holds. If the owner meant rule 12 to leave out a
  module's own reversers, both files have to say so.

### Bug 2: an old request with a plain `connect` also lifts a section that another planner has placed since

This is the first review's bug without `connect_missing`, so mending only that edit would leave it.
- **Input.** The straight A is at (5000, 5000, 0), and the straight B is spare. Ann reads revision 4. Bob brings the
  straight C, places it at (20000, 9000, 0), and connects B.b to C.a. Ann sends revision 4 with two edits: connect
  B.a to A.b, and lift A.
- **Right answer.** 409 `moved_since` at `edits[1]`, with nothing changed. README.md says that edits are refused if
  they'd lift a module that a planner has moved since. Bob has put both B and C in the hall, and Ann never saw C.
  Sent in a second request from revision 4, the same `lift` does get `moved_since`.
- **What it did.** 200, with all three modules spare and the problem `empty_hall`.

### For the owner to decide

README.md and NOTES.md allow these, or don't clearly rule them out, but they could hurt a user. Each was seen.

1. **Should an old `disconnect` and `lift` be refused if a newer joint still holds the module?** Ann sees the doubles
   X, Y and Z in a line, joined on one track. Bob sends `connect_missing`. To take out Z, Ann disconnects Z.a from
   Y.b and lifts Z, from her old revision. The whole line is lifted, and the hall is empty. The same happens if Bob
   has closed a ring with a spare module.
2. **Should an old `replace` be refused if it undoes newer work?** Ann sees the straights N and M joined in the hall,
   and S spare. From that revision, she replaces M.a by S.a. Each of these is accepted, and lists no problem.
   - Bob has since placed X at (20000, 9000, 90) and connected S.b to X.a. X is dragged to (7000, 5000, 0).
   - Bob has instead connected two spare modules on from M.b. Both leave the hall with M.
3. **Should a replacement's other neighbors stay still too?** N, M, O and P are a line from (5000, 5000, 0), S is spare,
   and T is at (30000, 9000, 90). Replace M.a by S.a and M.b by T.b, in one edit. If T was placed after the line, O and
   P jump 23 m to meet it. If it was placed before, T moves to them.
4. **Should an end have to be near its module's outline?** B.a is joined to A.b. A's owner corrects b's x to 10003,
   meaning 1003. That leaves 9 m of bare floor between the two, no problem is listed, and the layout can be marked ready.

NOTES.md says that a reply of up to 1 MiB is kept for a day. Once kept replies had filled half of the memory limit
(about 400 replies of 240 KB under `STET_MEMORY=256M`), a repeat got 409 `already_done`. The edit wasn't made twice.

### What else was tried, with no bug found

All of it was over HTTP, against the built program.
- Rule 13 with modules' own reversers, which the tests' model leaves out. In 13,000 drawn railways with no reversing
  loop listed, a separate model found no place where a train of `max_train_mm` has to short.
- About 11,600 drawn outlines, concave, thin or with corners in line, and 14,800 placings, most of them aimed at
  the edge of a wall or an obstacle. Separate geometry found no answer that NOTES.md rules out.
- Upgrades of 80 drawn layouts each from the builds at 5779f4e, 47bde17 and b391920, and then old edits on them.
- The data folder reached through a link, and swapped for a copy while in use: writes then get 503.
- 1,000 of the largest modules, a restart with 20 of the largest layouts marked ready (5 s), 100 replacements of
  eight ends in one request (0.2 s), and a repeat whose reply was over 1 MiB.
- Paging through 300 layouts, another member's cursor, member names that differ by case or accent form, a logout
  followed by a restart, and patches of ends with odd names.
