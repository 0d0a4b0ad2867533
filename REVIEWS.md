# Reviews

## 2027-01-07, at 35862c8: no bug found

### What I tried
All of it was through a separate program that added the package, in an optimized build.
- 20,000 random runs (1.9 million cycles) against a shadow heap of my own, which traces each snapshot
  at once. They mixed every call, goals and budgets up to 2^56, payloads up to 2^32 - 1, tight limits,
  and writes and copies to and from garbage. What was freed, every slot and the size all agreed, as did
  each report's sizes and work. Its credit added up, and a task that never allocated never helped.
- 150,000 cycles whose tasks paid before allocating again. None that started within 15/16 of the goal
  passed it by more than one object for each task.
- Short copies in arrays of 10 to 50 million slots, which took about as long in each. Long copies of
  shuffled objects during a cycle, which were 5 to 10 times quicker than the loop.
- Chains of 10 million small objects, arrays and large payloads, 2 million tasks in one cycle, and a
  heap filled to 2^56 bytes and then emptied. Nothing panicked, and none took more than seconds.
- README's three examples, the demo and bench/main.stet, whose times match README's.

### For the owner to decide
Each of these follows the rules as they're written, but could hurt a user. The worst is first.

1. **A task can be told to wait for ever while another keeps allocating.** Take a goal and a limit of
   1,000,000, and 1,500 empty root slots. Task 2 takes an object of 300,000 bytes. Then, by turns, task 1
   asks for 700,000 and task 2 for 300,000, and nothing is stored. In 100,000 turns and as many cycles,
   task 1 got `:wait` every time and task 2 got every object. Only 12,016 bytes survived each cycle, so
   task 1's object would have fitted after any of them. This comes from the rule that you settled, that
   an object that fits is granted even if its own slice makes room for a waiting task. That question
   didn't say that it can recur without end. Of 20,000 such loops with random sizes, 228 were still
   waiting after 1,000 turns. Should a wait have a bound while others run?
2. **`:out_of_memory` can be given when nearly all of the heap is garbage.** Take the same goal and limit,
   10,000 empty root slots, and 400,000 bytes of garbage. Task 1 asks for 800,000 once a frame, and task 2
   takes 1,000 objects of 100 bytes a frame and stores none. The fourth request got `:out_of_memory`,
   with 80,016 bytes reachable. Asked again while task 2 rested, it was granted. README says that what
   others allocate counts, but a caller who reads "never" would drop a load that could have been had.
3. **With no limit, a task that never pays isn't held back.** With a goal of 8,000,000 and 100,000 live
   objects, 1,000 unstored buffers of 1,000,000 bytes took the heap to 75 times its goal.
4. **A copy's pause has no bound.** Shifting 20 million shuffled slots during a cycle took 450 ms in one
   call, with a slice budget of 1,000.
5. **Two gaps that you've settled are still there.** A `set` with another heap's reference wrote to an
   unrelated object, with no error. Reports that were never taken grew to 586 MB in 2 million
   allocations, on a heap of under 2,000 bytes that was over its goal.

### What's called proved
In a scratch copy, I made these five slips, in two batches. All 421 claims were still proved each time,
and the tests failed. So these are only tested, though README.md called the first four proved or rested
a proved rule on them:
- `allocate` gives the object half of the payload that was asked for.
- `set_goal` keeps a larger goal than it was given.
- `allocate` answers `:out_of_memory` at once for an object that only has to wait.
- `roots_bytes`, which the claim about `:out_of_memory` shares with the code, is a million too large.
- The pacer charges over 15 more units of work for each byte than it needs to.
