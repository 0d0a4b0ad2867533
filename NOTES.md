# Notes

## Open questions
None.

## Rules that always hold
"The goal" here, and in reports, is the limit if that's smaller. Only `goal()` gives what was set.

1. Everything that's reachable when a cycle starts, or allocated during it, survives that cycle.
2. No object that I can still use points to one that was freed, and a reference to a freed object is
   refused, even after its memory has been reused.
3. A slice never exceeds its work budget, even within a giant array. No call runs two slices, or scans
   anything outside its slice.
4. A task that never asks for an object is never made to help, and none does more than it was charged.
5. Credit is never spent twice.
6. Garbage is freed by the first cycle that starts after it became unreachable, if I leave it alone.
7. While no task is left in debt, a cycle that starts within 15/16 of the goal stays within the goal. A
   cycle whose goal drops keeps this promise as if it had started then, as well as those it had already.
   From then on no byte costs less than it would have, or than in a cycle that started at that moment.
8. The heap's size never exceeds its limit.
9. A task that keeps asking, while nothing else happens, gets its object or `:out_of_memory` by the
   time two cycles have ended.
10. The task that has waited longest gets its object or `:out_of_memory` by the time four cycles have
    ended, whatever other tasks do, if it asks again after each ends and the limit isn't changed. They're
    counted from when it became the one that has waited longest.
11. When a cycle shows that a request is hopeless, nothing allocated during that cycle was counted
    against it.
12. After a copy, the target's run holds just what the source's run held before it, and no other slot
    has changed. A refused copy changes nothing.

## Other rules
These are the ones that neither SPEC.md nor README.md gives.

### Objects
- An unreachable object can still be used until it's freed. If it's stored or overwritten during a
  cycle, it survives that cycle, with what it points to.
- A *write* is any `set` that succeeds, whatever it stores. A copy is a write to each slot of the target's
  run, even if the two runs are the same, so a copy of no slots isn't one.
- `get` and `set` refuse a negative slot with `:no_such_slot`, even if the object has been freed.
- An object has at most 2^32 - 1 slots, and as many bytes of payload.
- An allocation that would pass 2^56 bytes marks nothing, so it takes `pay` or `idle` to make room.
- The table of objects never shrinks. A freed array's real memory goes back as other arrays are
  allocated, whatever their sizes.

### Pacing
- The first cycle starts at half of the goal. Later ones start between halfway from what survived to
  the goal and 15/16 of the goal, and the more spare time there has been, the later. So if the live
  objects outgrow the goal, cycles run back to back.
- Spare time starts a cycle for either of two reasons, each of which needs something to have happened
  since the last one started, or at all if none has. One is that another burst of allocation like the
  last would start it, and there has been an allocation or a change of goal. The other is that the heap is
  above its goal, and there has been a write.
- Credit is one pool, which tasks draw on in the order that they allocate.
- An allocation whose slice ends a cycle is charged to that cycle, but counts toward the next one's peak.

### Waiting for room
- An object *fits* if the heap's size, any room kept for another task, and the object are within the
  limit. It's then granted, even if its own slice makes room that a waiting task could have had.
- A request is *hopeless* if README.md's conditions for `:out_of_memory` hold. Only the latest finished
  cycle counts for that, and a write since it started counts even if it came after that cycle's end.
- An object that doesn't fit is refused with no marking if it's hopeless already. Otherwise a cycle starts
  unless one is under way, and the task runs its slice. Then it gets its object if that fits,
  `:out_of_memory` if it's hopeless, and else `:wait`.
- That slice is both charged to the task and booked as its work. An object that it makes room for isn't
  charged for, and isn't in the account.
- A wait ends when the task gets its object or `:out_of_memory`, gives up, or asks for a different
  number of bytes. It outlasts `:full`, a cycle's end, and a change or removal of the limit.
- If the object of the task that has waited longest doesn't fit yet, room is kept for it just while the
  latest finished cycle started during that wait, and what it found and the object are within the limit.
  None is kept for any other task, and kept room isn't part of the heap's size.
