# marker

This package is an incremental garbage collector for a simulated heap. You allocate objects and link
them together, and it frees the ones that can no longer be reached. It does that in short steps while
your program keeps writing, so the program never has to stop for a whole collection.

The heap is simulated in that an object holds only references to other objects. The rest of its size is
a number that you give, so a heap of gigabytes can take little real memory, and the same calls always
give the same answers. That's useful if you're designing a language runtime or a game engine, and want
to see what a heap goal or a pause budget would cost before you build the collector. It also lets you
test how a scheduler copes when memory is tight, or study how a paced collector works.

## Using it
You give the heap a *goal*, which is the size that it should stay within. As it grows toward that, a
*pacer* starts a *cycle*, which marks every object that can be reached from the *roots* and then frees
the rest. Marking is done in *slices*, each of which has a budget of work. During a cycle, each of your
*tasks* pays for what it allocates by marking, unless spare time has already earned the *credit*. What
one slice doesn't cover is the task's *debt*.

Add the package to a program with `stet add DIR local/marker`, where DIR is this folder. This program
makes 3,000 pairs of objects, and keeps only the latest 100.

```stet
import local/marker { Heap, Task }

fn main() {
  var heap = Heap.new(goal: 100_000, root_slots: 100, slice_budget: 200)
  worker = Task(1)

  for n in 0..3000 {
    // Store each new object before the next allocate, pay or idle, which may free it otherwise.
    node = heap.allocate(worker, slots: 1)
    heap.set(heap.roots(), n % 100, node)
    heap.set(node, 0, heap.allocate(worker, slots: 0, payload: 64))

    while heap.debt(worker) > 0 { heap.pay(worker) }  // Large objects can leave a debt.
    if n % 50 == 0 { heap.idle() }  // The program has a moment to spare.
  }

  for report in heap.take_reports() {
    Console.print("peak {report.peak_bytes}, largest slice {report.largest_slice()}")
  }
}
```

It prints a line for each cycle. The heap stayed within its goal of 100,000 bytes, and no slice did more
than 200 units of work.

```text
peak 52920, largest slice 200
peak 94416, largest slice 200
peak 94416, largest slice 200
peak 94416, largest slice 200
```

demo/main.stet is a longer example, with three tasks. Build it with
`stet build demo/main.stet -o tmp/demo`, and run tmp/demo.

## What's proved
These are the main promises. They're proved of the real, tuned code, for any calls in any order.

- **What the roots lead to is kept.** Everything that's reachable when a cycle starts, or allocated
  during it, survives that cycle. No live object points to a freed one, and a freed object is refused for
  good, even once its memory has been reused.
- **Garbage is freed** by the next cycle to start, unless you give it, or other garbage that leads to it,
  to `set` or `copy_slots`.
- **A slice never exceeds its budget,** even within a giant array, and no call runs more than one.
- **A task that never calls `allocate` is never made to help,** and credit is never spent twice.
- **Tasks that pay keep the heap within its goal.** If a cycle starts below the goal and within 15/16 of
  it, then until it ends, the heap is within the goal whenever no task is in debt.
- **The heap never exceeds its hard limit,** if you set one.
- **A wait for room ends.** The task that has waited longest is never told to wait once four cycles have
  ended, if it asks again between each end and the next, and the limit isn't changed.

"Finer rules that are proved", below, has the rest.

### Where the proofs stop
- The rules about sizes, the goal and the limit use the payloads and the goal that the heap has recorded.
  That those are the ones you gave it is only tested.
- Only `get`, `has`, `slot_count` and `roots` are proved never to panic. The other calls have indexes and
  sums that are checked at run time, and the rules say nothing of a call that panics.
- The rules about tasks cover a cycle's own books, and not the report that's made from them.
- A slice's work is limited, but how long it takes is only measured (see Speed).

### What's only tested
- Reports are accurate, and credit and debts aren't carried into the next cycle.
- Cycles start as early as NOTES.md says, the pacer adapts, and its prices aren't too high. How far a task
  in debt can take the heap past its goal is only tested too.
- Room is kept for the task that began to wait first, and a hopeless request is refused at once.
- Once `idle` has nothing to do, the heap is within its goal or has no garbage.
- Freed arrays give back their real memory.
- `get` and `set` fail with the right problem.
- A copy to or from garbage keeps only what its runs held, and not the rest of that garbage.
- Each call gives the same answer, and each cycle the same report, as the plain heap in
  tests/plain.tests.
- The examples on this page run as shown. A program that's just one of them is warned of no unproved
  guard, and has none of this package's proofs to repeat (test/readme_example.sh).

## Where it falls short
- **The limit doesn't replace paying.** A task that never pays fills the heap, and then other tasks wait.
  In one run, a task was told to wait about 2,000 times in a frame, and never once the first task paid.
- **Just under the limit, a program crawls and isn't refused.** With the heap 99.9% full, allocations have
  taken over 40 times as long as at 95%.
- **The goal needs room to spare.** Once live objects fill about 92% of it, it can be missed in nearly
  every cycle, even if every debt is paid.
- **A saved copy of a heap is another heap,** as far as references made afterward go. If you go back to
  the copy, as for undo, drop those references, since it may take them for its own new objects.

## Calls
An object has *slots*, which hold references, and a *payload*, which is counted but not stored. It
takes 16 bytes, 8 more for each slot, and its payload. Marking it takes one unit of *work*, and one
more for each slot. A task is any number that you choose. Tasks take turns on one heap, which has no
threads or locks of its own. Use a reference only with the heap that it came from, since another may
take it for one of its own objects.

| Call | What it does |
|-|-|
| `Heap.new(goal, root_slots, slice_budget)` | Makes a heap. The goal is in bytes, and the budget in units of work (1000 by default). |
| `roots()` | The one object that's never freed. What its slots lead to is kept. |
| `allocate(task, slots, payload)` | Returns a new object. During a cycle the task pays from credit, then with at most one slice, and owes the rest. Under a limit, it may fail with `:wait` or `:out_of_memory`. |
| `get(object, slot)`, `set(object, slot, value)` | Read and write a slot. They fail with `:freed` or `:no_such_slot`. |
| `copy_slots(source, from, target, to, count)` | Copies a run of slots, within one object or between two. It fails in the same two ways, and then changes nothing. |
| `idle()` | Spends spare time on one slice, which earns credit. Returns the work done, or 0 if there's none to do. |
| `debt(task)`, `pay(task)` | What the task owes, and one more slice toward it. A scheduler can run other tasks in between. When a cycle ends, its debts and credit are reported, and then dropped. |
| `take_reports()` | Each finished cycle's peak, slice sizes, credit, and what each task was charged, paid, did `while_waiting` and still owed. Reports pile up until you take them. |
| `start_cycle()`, `set_goal(bytes)` | Start a cycle now, and change the goal. A cycle that's under way takes a lower goal at once, and a higher one waits for the next. |
| `set_limit(bytes)`, `limit()` | Set and read the hard limit, which is `none` for no limit, as in a new heap. One below the heap's size fails with `:limit_too_low`, and any other binds at once. |
| `is_waiting(task)`, `give_up(task)` | Whether the task is waiting for room, and end its wait. |
| `has(object)`, `slot_count(object)`, `size()`, `goal()`, `is_marking()`, `finished_cycles` | Look at the heap. |

The goal is soft: passing it never makes an allocation fail. A cycle that starts within 15/16 of the
goal keeps to it if no allocation leaves a debt. If tasks pay their debts before they allocate
again, it can pass the goal by one object for each task. A task that allocates large objects and
never calls `pay` can take the heap far beyond it, unless there's a limit. An allocation that ends a
cycle gets its memory afterward, so it can pass the goal and leave no debt.

If the goal drops below that of the cycle under way, the cycle keeps those promises as if it had started
at that moment, as well as the ones that it had already. Only later allocations cost more: the change
itself does no marking, and moves no debt or credit. The report gives the cycle's lowest goal.

While the heap is over its goal, `idle` starts a cycle if any slot has been written since the last one
started, so a resting program gets back what it drops. Garbage in a heap that's within its goal can stay
until you allocate more, or call `start_cycle`.

## A hard limit
The heap's size never exceeds its limit, and a limit that's below the goal serves as the goal too. If
an object doesn't fit, its task runs one slice to make room. If that isn't enough, `allocate` fails
with one of these, and makes no object:
- `:wait` means "not yet". Ask again for the same number of bytes, now or after other tasks have run.
- `:out_of_memory` means "never", as things stand. Either the roots object alone leaves too little room,
  or what a cycle that started during the wait *found* does, along with any room that's kept for another
  task. What a cycle found is the bytes that were in the heap when it started, and survived it.

A task that's told to wait can drop data to make room. The first cycle to start during its wait can't
lead to `:out_of_memory` if any slot has been written since that cycle started. A later cycle can,
whatever was written. So a task that drops data later than that, once a second cycle has started,
should `give_up` and ask afresh.

A scheduler puts a task that's told to wait at the back of its queue:

```stet
import local/marker { Count, Heap, Task }

data Load { name: Text, task: Task, bytes: Count, turns_left: Int = 100 }

fn main() {
  var heap = Heap.new(goal: 1_000_000, root_slots: 1000, slice_budget: 200)
  heap.set_limit(2_000_000)
  _ = heap.allocate(Task(0), slots: 0, payload: 1_500_000)  // Garbage that's in the way.

  var queue = Deque<Load>()
  queue.push_back(Load { name: "level", task: Task(1), bytes: 1_200_000 })
  queue.push_back(Load { name: "movie", task: Task(2), bytes: 1_900_000 })
  queue.push_back(Load { name: "intro", task: Task(3), bytes: 700_000, turns_left: 1 })
  queue.push_back(Load { name: "icon", task: Task(4), bytes: 1000 })

  while queue.pop_front() is some(load) {
    buffer = heap.allocate(load.task, slots: 0, payload: load.bytes) catch problem {
      match problem {
        :wait => if load.turns_left > 0 {
          queue.push_back(Load { ..load, turns_left: load.turns_left - 1 })
        } else {
          heap.give_up(load.task)  // Otherwise room could be kept for it for ever.
          Console.print("{load.name}: gave up")
        }
        :out_of_memory => Console.print("{load.name}: out of memory")
        else => fail problem
      }

      continue
    }

    heap.set(heap.roots(), Int(load.task), buffer)
    Console.print("{load.name}: loaded")
  }
}
```

Whenever the object of the task that has waited longest would fit, that much room is kept for it. While
it wouldn't, smaller objects go ahead at first, as the icon does here. But once a cycle that started
during the wait has found little enough, room is kept even though the object doesn't fit yet. That holds
up the other tasks' allocations for a cycle, and `give_up` releases them. Always call it for a task that
won't ask again.

In return, the task that has waited longest gets its object or `:out_of_memory` by the time four cycles
have ended, if it asks again after each and the limit isn't changed. A waiting task's slices don't use
credit or pay its debt. NOTES.md has the rest of the rules.

## Copying slots
`copy_slots` gives each slot of the target's run what the matching slot of the source's run held before
the call, even if that's nothing. The runs may overlap either way, and either object may be the roots.

```stet
import local/marker { Heap, Task }

fn main() {
  var heap = Heap.new(goal: 100_000, root_slots: 1)
  list = heap.allocate(Task(1), slots: 4)
  heap.set(heap.roots(), 0, list)
  for slot in 0..3 { heap.set(list, slot, heap.allocate(Task(1), slots: 0)) }
  last = heap.get(list, 2)

  // Move the three items up, and put a new one in front.
  heap.copy_slots(source: list, from: 0, target: list, to: 1, count: 3)
  heap.set(list, 0, heap.allocate(Task(1), slots: 0))

  if heap.get(list, 3) == last { Console.print("the last item is in slot 3") }
}
```

If either object has been freed, it fails with `:freed`, whatever the numbers are. Otherwise it fails
with `:no_such_slot` if a number is negative, or a run goes past its object's end. So a count of 0 may
begin just past the last slot.

You can copy at any time. A copy starts no cycle, runs no slice and charges nobody. During a cycle it
keeps what both runs held, but not the source or the target itself. Its time depends on its count and
not on the slice budget, so split a very long one if you can't wait for it (see Speed).

## Finer rules that are proved
"Where the proofs stop" applies to these too. proved.stet states the rules that span many calls.

**Objects**
- `allocate` gives a new object with as many empty slots as were asked for. With no limit, it only fails
  with `:full`, past 2^56 bytes or 2^32 - 1 objects.
- Nothing is freed except as a cycle ends, and `size()` is always the sum of the bytes of the rest.
- A slot keeps what was stored in it, until it's written again or its object is freed. `get` and `set`
  accept every slot of a live object, and `set` accepts any live value.
- A copy changes just its run, and is refused just as "Copying slots" says. It doesn't change the heap's
  size, start a cycle or charge anybody. During a cycle, what either run held survives that cycle.

**Slices**
- Only `allocate`, `pay` and `idle` run slices. The work that one counts is exactly the objects and slots
  that marking gets past. It always ends, and its number of steps is limited by its work.
- Checking whether an object is marked isn't counted as work, but it's limited too. `set` makes at most
  64 such checks, and a copy two for each slot of its count. A slice makes at most one for each unit of
  its work, and 320 that earlier calls left.
- Each slice's work is booked once and in full, to the task that ran it, or as credit if `idle` did.
  Nothing else earns credit. That's also the number that `pay` and `idle` return.

**Tasks and the goal** (which here means the limit, if that's smaller)
- During a cycle, `allocate` charges its own task once for an object that fits, at the pacer's price for
  its bytes. Nothing else puts a task in debt.
- A task pays from credit first, in `allocate` as in `pay`. It marks only if that doesn't cover its debt,
  and then its slice's budget is the rest of the debt, or the heap's budget if that's less.
- A task's charges equal the credit that it drew, plus the work that it did, plus its debt. A cycle's
  credit is what it earned less what tasks drew, and is never negative.
- Between cycles, no allocation takes the heap past 15/16 of the goal (rounded up) without starting one.
  During a cycle that starts above that size, whenever no task is in debt, the heap is within the goal,
  or a sixteenth more than it started with if that's larger.
- A cycle whose goal drops keeps its promises about size from the size at that moment, and its earlier
  ones too. The change moves no debt or credit.
- If the heap is over its goal and a slot has been written since the last cycle started, `idle` marks.

**The limit**
- `set_limit` refuses just the limits that are below the size, and then changes nothing.
- Neither `:wait` nor `:out_of_memory` makes an object, and neither is given for one that fits. If the
  task was waiting for another size, it's only tested that an object that fits is granted.
- Each `:wait` has run a slice with the whole budget, which drew no credit and paid no debt. A task that
  keeps asking, while nothing else happens, is never told to wait once two cycles have ended.
- Unless the roots leave too little room, `:out_of_memory` takes a finished cycle that started during the
  wait, and that wasn't the first to if a slot has been written since it started. What that cycle found,
  the object, and that of any other task which has waited longest then exceed the limit. Nothing that was
  allocated during the cycle counts as found. The roots' size is only tested, and so is that the other
  task's object only counts while room is kept for it.
- Only a task's own `allocate` or `give_up` starts or ends its wait. Once the object of the task that has
  waited longest would fit, no other task can take that room, and its next request for those bytes is
  granted, unless the limit has been changed or the heap has 2^32 - 1 objects.

## Speed
There's no sweep, and starting or ending a cycle takes no longer as the heap grows.

bench/frames.stet plays 20,000 frames of an interactive program with about 4 million live objects.
On a busy virtual machine, a frame of 2,000 allocations, 4,000 reads and 4,000 writes takes about 1.7
ms, much of it waiting for the objects that the program itself reads. The peak is 274 MB. With
`--each-call` it times every call: the longest in a frame took 1.1 ms, and fewer than one in a million
took over 0.1 ms.

An object takes about 33 bytes of real memory. One with over six slots, or with a payload of 16 KiB or
more, takes another 40, and 4 for each slot. It's also several times slower to allocate and mark.

A cycle keeps an account for each task that allocates. With a million or more tasks in one cycle, an
allocation that makes room for more accounts can take 20 to 45 ms. With 100,000 tasks waiting for room,
asking or giving up takes about 200 ns besides its slice, and the longest call took 1.6 ms.

Shifting a million slots with `copy_slots` takes about 0.5 ms, where a loop of `get` and `set` takes 8.
During a cycle a copy also marks what both runs hold, so it takes 3 to 6 ms, and the loop 12 to 16.

To time it, run `stet build bench/frames.stet -o tmp/frames` and then tmp/frames. bench/main.stet
times marking, allocating, waiting and copying by themselves.

package.counts is a profile of bench/frames.stet, which only affects speed. After rewriting busy code,
take it again with `stet build bench/frames.stet --profile --for-package -o tmp/frames -- tmp/frames`.

## Where the code is
marker.stet has the public calls. heap/ has the rest of that module, which is the heap's state, its
cycle, and the rules for paying and waiting. collector/ has the modules underneath, such as the table of
objects, marking and the pacer. The tests of the public calls are in marker.tests and tests/, filed by
subject.

Spec functions, claims and the plain heap often look like copies of the code. Keep them apart from it,
since they're what checks it.
