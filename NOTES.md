# Notes

## Open questions
- **Which gives way, the slice budget or the heap goal?** A large allocation can cost more than one
  slice. SPEC.md promises the budget and not the goal, so a call runs at most one slice, and the
  rest is the task's debt. A caller that cares more for the goal has the task pay before it goes on.
- **Whose is the credit that spare time earns?** SPEC.md says "earned them credit". Spare time
  belongs to no task, so it goes into one pool, which tasks draw on in the order that they allocate.
- **Should a heap refuse another heap's references?** It can't tell them from its own, so one may
  lead to an unrelated object with no error. Refusing them would need an id for each heap, in every
  reference.
- **Should reports be limited?** Each is kept until it's taken, so that none is lost. A program that
  never takes them grows by about 700 bytes a cycle. The alternative is to keep only the latest.

## Rules that always hold
1. Everything that's reachable when a cycle starts, or allocated during it, survives that cycle.
2. No object that I can still use points to one that was freed, and a reference to a freed object is
   refused, even after its memory has been reused.
3. A slice never exceeds its work budget, even within a giant array, and no call runs two slices.
4. A task that allocates nothing is never made to help, and none does more than it was charged.
5. Credit is never spent twice.
6. Garbage is freed by the first cycle that starts after it became unreachable, if I leave it alone.
7. While no task is left in debt, a cycle that starts within 15/16 of the goal stays within the goal.

## Other rules
- Credit and debts belong to one cycle. When it ends, they're reported, and then dropped.
- An allocation pays before it gets its memory. If its slice ends the cycle, it's charged to that
  cycle, but counts toward the next one's peak.
- An unreachable object can still be used until it's freed. If it's stored or overwritten during a
  cycle, it survives that cycle, with what it points to.
- Marks are looked up in batches. So a write may look up those of the last 32 writes, and a slice
  those of up to 320 references that earlier calls left. No call scans anything outside its slice.
- A negative slot is refused with `:no_such_slot`, even if the object has been freed.
- The first cycle starts at half of the goal. Later ones start between halfway from what survived to
  the goal and 15/16 of the goal, and the more spare time there has been, the later.
- Spare time starts a cycle early if another burst of allocation like the last would start it. It
  starts none if nothing was allocated, and the goal hasn't changed, since the last one started.
- If the live objects outgrow the goal, cycles run back to back, and the prices are set so that each
  ends before the heap has grown by a sixteenth.
- An object has at most 2^32 - 1 slots, and as many bytes of payload. `allocate` fails with `:full`
  past 2^32 - 1 objects or 2^56 bytes. At 2^56 bytes it marks nothing, so it takes `pay` or `idle` to
  make room.
- The table of objects never shrinks. A freed array's real memory goes back as other arrays are
  allocated, whatever their sizes.
