// Times the collector on large heaps. The argument is the number of live objects.

import marker { Heap, Ref, Task }
import random

const task = Task(1)

// Times each slice of one whole cycle.
fn time_marking(name: Str, edit heap: Heap) {
  heap.start_cycle()
  var longest = 0s
  start = Clock.monotonic()
  while heap.is_marking() {
    before = Clock.monotonic()
    heap.idle()
    longest = max(longest, Clock.monotonic() - before)
  }

  elapsed = Clock.monotonic() - start
  work = heap.take_reports().sum(report => report.work)
  Console.print("{name}: {nanoseconds_each(elapsed, work)} ns a unit, longest slice {longest}")
}

fn nanoseconds_each(elapsed: Duration, count: Int) -> Text {
  (elapsed.float_seconds() * 1e9 / F64(count)).to_fixed(1)
}

fn roomy_heap() -> Heap { Heap.new(goal: 1 << 50, root_slots: 1) }

fn giant_array(count: Size) {
  var heap = roomy_heap(), longest = 0s
  array = heap.allocate(task, count)
  heap.set(heap.roots(), 0, array)
  for slot in 0..count {
    before = Clock.monotonic()
    leaf = heap.allocate(task, 0)
    longest = max(longest, Clock.monotonic() - before)
    heap.set(array, slot, leaf)
  }

  Console.print("growing the heap: longest allocation {longest}")
  time_marking("marking one giant array", edit heap)
}

// Every edge leads to a random object, so nearly every one misses the cache.
fn random_graph(count: Size) {
  var heap = roomy_heap(), rng = random.new(1)
  objects: List<Ref> = List.filled_by(count, _ => heap.allocate(task, 3))
  heap.set(heap.roots(), 0, objects[0])
  for object in objects {
    for slot in 0..3 { heap.set(object, slot, rng.choice(objects)) }
  }

  time_marking("marking a random graph", edit heap)
}

// Keeps replacing live objects with no spare time, so that allocations pay for all the marking.
fn churn(count: Size) {
  goal = 3 * count * (8 + 32)
  var heap = Heap.new(goal, root_slots: count)
  start = Clock.monotonic()
  for n in 0..count * 10 { heap.set(heap.roots(), n % count, heap.allocate(task, 2)) }
  each_took = nanoseconds_each(Clock.monotonic() - start, count * 10)

  reports = heap.take_reports()
  peak = reports.map(report => report.peak_bytes).max() else heap.size()
  Console.print(
    "churn: {each_took} ns an allocation, {reports.size} cycles, peak {100 * peak / goal}% of goal"
  )
}

// Fills a heap to its limit, and times every call while the tasks join the line, ask again, and
// leave it from the back and the front by turns.
fn crowd(tasks: Size) {
  var heap = Heap.new(goal: 1 << 50, root_slots: 10 * tasks, slice_budget: 1), longest = 0s
  _ = heap.allocate(task, 0)
  heap.set_limit(heap.size())
  start = Clock.monotonic()
  for n in 0..2 * tasks {
    before = Clock.monotonic()
    _ = heap.allocate(Task(n % tasks), 0) catch :wait {}
    longest = max(longest, Clock.monotonic() - before)
  }

  waiting = List.filled_by(tasks, n => Task(n)).count(one => heap.is_waiting(one))
  for n in 0..tasks {
    before = Clock.monotonic()
    heap.give_up(Task(if n % 2 == 0 { n / 2 } else { tasks - 1 - n / 2 }))
    longest = max(longest, Clock.monotonic() - before)
  }

  each_took = nanoseconds_each(Clock.monotonic() - start, 3 * tasks)
  Console.print("{waiting} tasks waiting: {each_took} ns a call, longest {longest}")
}

// How far marking has got with an array's items.
type Marked = no_cycle | no_items | all_items

// Times one way to shift an array's slots, each of which has an object of its own.
fn time_shift<E>(slots: Size, marked: Marked, shift: fn(edit Heap, Ref) fails E) -> Duration {
  var heap = roomy_heap()
  array = heap.allocate(task, slots)
  heap.set(heap.roots(), 0, array)
  for slot in 0..slots { heap.set(array, slot, heap.allocate(task, 0)) }

  if marked is not :no_cycle { heap.start_cycle() }
  if marked is :all_items { heap.copy_slots(array, 0, array, 0, slots) }

  start = Clock.monotonic()
  shift(edit heap, array)
  Clock.monotonic() - start
}

fn shifting(slots: Size) {
  for marked in Marked.all {
    looping = time_shift(slots, marked, (edit heap, array) => {
      for slot in reverse 1..slots { heap.set(array, slot, heap.get(array, slot - 1)) }
    })

    copying = time_shift(
      slots,
      marked,
      (edit heap, array) => heap.copy_slots(array, 0, array, 1, slots - 1),
    )
    Console.print("shifting {slots} slots ({marked.name}): loop {looping}, copy {copying}")
  }
}

fn main() -> u8 {
  count = match Env.args() {
    [] => 10_000_000
    [text] if text.to_int() is some(number) and number >= 1 => number
    else => {
      Log.line("usage: bench [LIVE_OBJECTS]")
      return 2
    }
  }

  giant_array(count)
  random_graph(count)
  churn(count)
  crowd(100_000)
  shifting(1_000_000)
  0
}
