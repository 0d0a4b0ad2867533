# Notes

## Open questions
- **Which gives way, the slice budget or the heap goal?** A large allocation can cost more than one
  slice. SPEC.md promises the budget and not the goal, so a call runs at most one slice, and the
  rest is the task's debt. A caller that cares more for the goal has the task pay before it goes on.
- **Whose is the credit that spare time earns?** SPEC.md says "earned them credit". Spare time
  belongs to no task, so it goes into one pool, which tasks draw on in the order that they allocate.

## Rules that always hold
1. Everything that's reachable when a cycle starts, or allocated during it, survives that cycle.
2. No object that I can still use points to one that was freed, and a reference to a freed object is
   refused, even after its memory has been reused.
3. A slice never exceeds its work budget, even within a giant array, and no call runs two slices.
4. A task that allocates nothing is never made to help, and none does more than it was charged.
5. Credit is never spent twice.
6. Garbage is freed by the first cycle that starts after it became unreachable, if I leave it alone.
7. While tasks pay their debts and the live objects leave room, the heap stays within its goal.
