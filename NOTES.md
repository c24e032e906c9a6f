# Notes

## Open questions
- **When is a reversing loop insulated?** One insulated joint stops the standing short, but the first
  train's wheels bridge it. So a loop counts as insulated only when a stretch of it is cut off at
  both ends, where a reverser can feed it. Is one gap meant to be enough?
- **How near is near enough?** The spec gives no tolerances. A loop meets within 5 mm and 0.5°.
- **Who is a member?** Anyone who can reach the service may sign up, but sees only their own modules
  and the layouts that they've been added to.

## Rules that always hold
1. A module appears at most once in a layout.
2. An end has at most one partner, which is a real end of a module in the same layout.
3. A layout is never marked ready with an uninsulated reversing loop.
4. Withdrawing a module keeps every connection between the modules that it leaves behind.
5. "Ready" is about the plan that the planner saw: any later change takes the mark away.
6. Only its owner changes a module's measurements, and every layout uses the latest ones.
7. Edits that were accepted aren't lost, and edits that were refused change nothing.
