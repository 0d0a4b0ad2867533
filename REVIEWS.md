# Reviews

## 2027-01-07, at 35862c8: no bug found

### What I tried
All of it was through a separate program that added the package, in an optimized build.
- 20,000 random runs (1.9 million cycles) against a shadow heap of my own, which traces each snapshot
  at once. They mixed every call, goals and budgets up to 2^56, payloads up to 2^32 - 1, tight limits,
  and writes and copies to and from garbage. What was freed, every slot and the size all agreed, as did
  each report's sizes and work. Its credit added up, and a task that never allocated never helped.
- 150,000 cycles whose tasks paid before allocating again. None that started within 15/16 of the goal
  passed it by more than one object for each task.
- Short copies in arrays of 10 to 50 million slots, which took about as long in each. Long copies of
  shuffled objects during a cycle, which were 5 to 10 times quicker than the loop.
- Chains of 10 million small objects, arrays and large payloads, 2 million tasks in one cycle, and a
  heap filled to 2^56 bytes and then emptied. Nothing panicked, and none took more than seconds.
- README's three examples, the demo and bench/main.stet, whose times match README's.

### For the owner to decide
Each of these follows the rules as they're written, but could hurt a user. The worst is first.

1. **A task can be told to wait for ever while another keeps allocating.** Take a goal and a limit of
   1,000,000, and 1,500 empty root slots. Task 2 takes an object of 300,000 bytes. Then, by turns, task 1
   asks for 700,000 and task 2 for 300,000, and nothing is stored. In 100,000 turns and as many cycles,
   task 1 got `:wait` every time and task 2 got every object. Only 12,016 bytes survived each cycle, so
   task 1's object would have fitted after any of them. This comes from the rule that you settled, that
   an object that fits is granted even if its own slice makes room for a waiting task. That question
   didn't say that it can recur without end. Of 20,000 such loops with random sizes, 228 were still
   waiting after 1,000 turns. Should a wait have a bound while others run?
2. **`:out_of_memory` can be given when nearly all of the heap is garbage.** Take the same goal and limit,
   10,000 empty root slots, and 400,000 bytes of garbage. Task 1 asks for 800,000 once a frame, and task 2
   takes 1,000 objects of 100 bytes a frame and stores none. The fourth request got `:out_of_memory`,
   with 80,016 bytes reachable. Asked again while task 2 rested, it was granted. README says that what
   others allocate counts, but a caller who reads "never" would drop a load that could have been had.
3. **With no limit, a task that never pays isn't held back.** With a goal of 8,000,000 and 100,000 live
   objects, 1,000 unstored buffers of 1,000,000 bytes took the heap to 75 times its goal.
4. **A copy's pause has no bound.** Shifting 20 million shuffled slots during a cycle took 450 ms in one
   call, with a slice budget of 1,000.
5. **Two gaps that you've settled are still there.** A `set` with another heap's reference wrote to an
   unrelated object, with no error. Reports that were never taken grew to 586 MB in 2 million
   allocations, on a heap of under 2,000 bytes that was over its goal.

### What's called proved
In a scratch copy, I made these five slips, in two batches. All 421 claims were still proved each time,
and the tests failed. So these are only tested, though README.md called the first four proved or rested
a proved rule on them:
- `allocate` gives the object half of the payload that was asked for.
- `set_goal` keeps a larger goal than it was given.
- `allocate` answers `:out_of_memory` at once for an object that only has to wait.
- `roots_bytes`, which the claim about `:out_of_memory` shares with the code, is a million too large.
- The pacer charges over 15 more units of work for each byte than it needs to.

## 2027-01-07, at c5fb0d8: no bug found

### What I tried
I looked where the review above didn't, again through a separate program that added the package.
- 220 million random calls against a model of my own, written from NOTES.md. It predicted each grant,
  `:wait` and `:out_of_memory`, who was waiting, the range of sizes at which an allocation or spare time
  may start a cycle, and each report's goal, sizes and accounts of bytes. Goals and limits changed in
  the middle of cycles and waits. All agreed, even in four heaps that averaged 4 million cycles each.
- A sample of those runs in development, plain and release builds, which gave the same answers.
  I didn't run a JavaScript or Wasm build.
- 40 million objects made and freed one at a time, over 80 million cycles. That outruns both of a
  header's counters, and no freed reference was accepted.
- The largest object, with 2^32 - 1 slots and as much payload. Marking it, and copies at both ends and
  of its whole length, were right. It took 16 GB of real memory.
- Eight tasks on four cores, sharing one heap under a limit through a locked port. No list was damaged.
- 300,000 waiting tasks with negative numbers and multiples of 2^8 to 2^44, which took about as long each.
- Combs of up to 21 million objects, which pile up unscanned ones. The longest slice took 1.9 ms.
- Real memory, with arrays whose sizes keep changing. Under a limit of 50 MB it peaked at 95 MB, and at
  200 MB if one small array in 1,000 was kept.

### For the owner to decide
Each of these follows the rules as they're written, and isn't in the list above. The worst is first.

1. **Dropping data when told to wait doesn't prevent `:out_of_memory`.** Take a goal and a limit of
   1,000,000, 2 root slots and a budget of 1. Root slot 0 holds a cache with a payload of 400,000. The only
   task asks for a payload of 700,000, gets `:wait`, empties that slot and keeps asking. Its fourth request
   got `:out_of_memory`, with 32 bytes reachable, and its seventh was granted. The cycle began before the
   cache was dropped, so it kept it. Unlike item 2 above, this needs no other task, and README's scheduler
   would drop the load. Should a write during the wait earn another cycle, or should README say to call
   `give_up` after dropping data?
2. **Just under the limit, a program crawls and is never refused.** With a million live objects, I
   replaced 100,000 of them one at a time. That took 0.07 s when they filled 95% of the limit, 3 s at
   99.9%, and 32 s at 99.99%, with 1,586 cycles and 6 million `:wait`s. Should a cycle that frees next to
   nothing count as out of memory?
3. **A lowered goal can be passed by far, even by a task that pays.** With a goal of 2^40 and 100,000
   empty root slots, I started a cycle and set the goal to 2,000,000. Unstored objects with payloads of
   10,000 took the heap to 6.5 GB before that cycle ended, since it kept its old prices.
4. **Spare time never frees what's dropped while the program rests.** With a goal of 1,000,000, I stored
   50 MB, called `idle` until it had nothing to do, and emptied the slot. After a million more calls of
   `idle`, the size was still 50 MB. It takes an allocation, a new goal or `start_cycle`.
5. **The goal is missed in nearly every cycle once live objects fill about 92% of it,** though the only
   task pays every debt. The peak was 2.7% over at 92%, and 8.8% over at 99%. At 88% it was always met.
6. **Going back to a saved copy of a heap, as for undo, makes it "another heap".** A reference that was
   made after the copy was refused at first, and then taken for the next new object of the same shape.
