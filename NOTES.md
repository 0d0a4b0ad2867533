# Notes

## Open questions
None.

## Rules that always hold
1. Everything that's reachable when a cycle starts, or allocated during it, survives that cycle.
2. No object that I can still use points to one that was freed, and a reference to a freed object is
   refused, even after its memory has been reused.
3. A slice never exceeds its work budget, even within a giant array, and no call runs two slices.
4. A task that never asks for an object is never made to help, and none does more than it was charged.
5. Credit is never spent twice.
6. Garbage is freed by the first cycle that starts after it became unreachable, if I leave it alone.
7. While no task is left in debt, a cycle that starts within 15/16 of the goal stays within the goal. A
   cycle whose goal drops keeps this promise as if it had started then, as well as those it had already.
8. The heap's size never exceeds its limit.
9. A task that keeps asking, while nothing else happens, gets its object or `:out_of_memory` by the
   time two cycles have ended.
10. After a copy, the target's run holds just what the source's run held before it, and no other slot
    has changed.
11. A refused copy changes nothing.
12. The task that has waited longest gets its object or `:out_of_memory` by the time four cycles have
    ended, whatever other tasks do, if it asks again after each ends and the limit isn't changed. They're
    counted from when it became the one that has waited longest.
13. When a cycle shows that a request is hopeless, nothing allocated during that cycle was counted
    against it.

## Other rules
- The slice budget wins over the goal: a call runs at most one slice, and the rest is the task's debt.
- Credit is one pool, which tasks draw on in the order that they allocate.
- Credit and debts belong to one cycle. When it ends, they're reported, and then dropped.
- An allocation pays before it gets its memory. If its slice ends the cycle, it's charged to that
  cycle, but counts toward the next one's peak.
- An unreachable object can still be used until it's freed. If it's stored or overwritten during a
  cycle, it survives that cycle, with what it points to.
- Marks are looked up in batches. So a write may look up those of the last 32 writes, and a slice
  those of up to 320 references that earlier calls left. A copy looks up those of its own two runs,
  whatever the slice budget. No call scans anything outside its slice.
- `get` and `set` refuse a negative slot with `:no_such_slot`, even if the object has been freed. A copy
  is refused with `:freed` if either object has been, whatever its numbers are.
- A copy counts as a write to each slot of the target's run, even if the two runs are the same. So during
  a cycle it keeps what both runs held, but not the source or the target itself.
- The first cycle starts at half of the goal. Later ones start between halfway from what survived to
  the goal and 15/16 of the goal, and the more spare time there has been, the later.
- Spare time starts a cycle early if another burst of allocation like the last would start it, unless
  nothing was allocated, and the goal hasn't changed, since the last one started.
- Spare time also starts a cycle if the heap is above its goal, and a slot has been *written* since the
  last one started, or at all if none has. That's any `set` that succeeds, whatever it stores, or a copy
  of one slot or more.
- If the live objects outgrow the goal, cycles run back to back, and the prices are set so that each
  ends before the heap has grown by a sixteenth.
- When the goal drops below that of the cycle under way, the cycle takes it, and reports its lowest.
  From then on no byte costs less than it would have, or than in a cycle that started at that moment.
  The change itself does no marking, and moves no debt or credit. A raised goal waits for the next
  cycle.
- An object has at most 2^32 - 1 slots, and as many bytes of payload. `allocate` fails with `:full`
  past 2^32 - 1 objects or 2^56 bytes. At 2^56 bytes it marks nothing, so it takes `pay` or `idle` to
  make room. A limit doesn't change that, and `:full` doesn't end a wait for that many bytes.
- The table of objects never shrinks. A freed array's real memory goes back as other arrays are
  allocated, whatever their sizes.

## The limit
- A new heap has none. One below the present size is refused, and any other binds at once.
- The smaller of the goal and the limit is "the goal" in every rule above, and in reports, but
  `goal()` gives what was set.
- A cycle *found* the bytes that were in the heap when it started, and survived it.
- An object *fits* if the heap's size, any room kept for another task, and the object are within the
  limit. It's then granted and charged as it would be with no limit, even if its own slice makes room
  that a waiting task could have had.
- One that doesn't fit gets `:out_of_memory`, with no marking, if it's *hopeless*. That's if it and the
  roots object exceed the limit. It's also if the latest finished cycle started during this wait, and
  what it found, any room kept for another task, and the object exceed the limit.
- But the first cycle to start during a wait can't make it hopeless if a slot has been written since
  that cycle started, even after it ended. A later cycle can, whatever was written.
- Otherwise the task is waiting. A cycle starts unless one is under way, and the task runs one slice
  with the whole budget. Then it gets its object if that fits, `:out_of_memory` if it's hopeless, and
  else `:wait`.
- That slice is both charged to the task and booked as its work, so its debt and the credit don't
  move. An object that it makes room for isn't charged for, and isn't in the account.
- A wait ends when the task gets its object or `:out_of_memory`, gives up, or asks for a different
  number of bytes. It outlasts a cycle's end, and a change or removal of the limit.
- Room is kept for the object of the task that has waited longest whenever it would fit. It's also kept
  while the latest finished cycle started during that wait, and what it found and the object are within
  the limit. Otherwise none is kept. Kept room isn't part of the heap's size.
