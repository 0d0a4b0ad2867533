// Whole programs, run for many cycles through the package's public calls.

import marker { Heap, Ref, Report, Task }
import random
import ./helpers { reachable, store_somewhere, wait_for }

const goal = 200_000
const root_slots = 500

// Stores a new pair of objects in a root, in place of whatever was there.
fn replace_pair(edit heap: Heap, task: Task, slot: Int) {
  parent = heap.allocate(task, 2, payload: 24)
  heap.set(heap.roots(), slot % root_slots, parent)
  heap.set(parent, 0, heap.allocate(task, 1))
}

// Runs frames in which one task allocates nine times as much as another.
fn run_frames(edit heap: Heap, frames: Int, idle_slices: Int) -> List<Report> {
  for frame in 0..frames {
    for n in 0..20 {
      replace_pair(edit heap, Task(if n < 18 { 1 } else { 2 }), frame * 20 + n)
    }

    for _ in 0..idle_slices { heap.idle() }
  }

  heap.take_reports()
}

fn worked(reports: [Report], task: Task) -> Int {
  reports.sum(report => report.accounts.get(task)?.worked else 0)
}

test "with no spare time, the fastest allocator does most of the marking, and the goal is met" {
  var heap = Heap.new(goal, root_slots, slice_budget: 100)
  reports = run_frames(edit heap, 1000, idle_slices: 0)
  expect reports.size >= 10 and reports.all(report => report.peak_bytes <= goal)
  expect 8 * worked(reports, Task(2)) <= worked(reports, Task(1)) <= 10 * worked(reports, Task(2))
}

test "with enough spare time, the pacer learns to start late, and no task has to help" {
  var heap = Heap.new(goal, root_slots, slice_budget: 100)
  reports = run_frames(edit heap, 1000, idle_slices: each(2, 5, 100))
  expect reports.size >= 10 and reports.all(report => report.peak_bytes <= goal)
  expect reports[0].start_bytes <= goal / 2
  expect reports[5..].all(report => report.start_bytes > goal * 3 / 4)
  expect reports[2..].all(report => report.spare_work == report.work)
}

test "when the spare time runs out, the goal is still met, and cycles start sooner" {
  var heap = Heap.new(goal, root_slots, slice_budget: 100)
  _ = run_frames(edit heap, 1000, idle_slices: 100)
  reports = run_frames(edit heap, 500, idle_slices: 0)
  expect reports.size >= 5 and reports.all(report => report.peak_bytes <= goal)
  expect reports[0].start_bytes > goal * 9 / 10
  for at in 1..reports.size {
    // It starts within one object of halfway between what survived and the goal.
    halfway = (reports[at - 1].survived_bytes + goal).ceil_div(2)
    expect halfway - 56 < reports[at].start_bytes <= halfway
  }
}

test "with no spare time, a cycle starts halfway to a goal that has just been raised" {
  var heap = Heap.new(goal: goal / 4, root_slots, slice_budget: 100)
  while heap.finished_cycles < 3 { _ = heap.allocate(Task(1), 0) }
  heap.set_goal(goal)
  while heap.finished_cycles < 4 { _ = heap.allocate(Task(1), 0) }

  [_, _, before, after] = heap.take_reports() else panic("four cycles ended")
  halfway = (before.survived_bytes + goal).ceil_div(2)
  expect halfway - 16 < after.start_bytes <= halfway
}

test "the goal is met when there's suddenly far more to mark than earlier cycles suggest" {
  var heap = Heap.new(goal, root_slots: 1, slice_budget: 100)
  while heap.finished_cycles < 3 { _ = heap.allocate(Task(1), 0) }
  while not heap.is_marking() { grow_chain(edit heap) }
  while heap.is_marking() { _ = heap.allocate(Task(1), 0) }

  [_, _, quiet, surprise] = heap.take_reports() else panic("four cycles ended")
  expect surprise.work > 1000 * quiet.work and surprise.peak_bytes <= goal
}

fn grow_chain(edit heap: Heap) {
  link = heap.allocate(Task(1), 1)
  heap.set(link, 0, heap.get(heap.roots(), 0))
  heap.set(heap.roots(), 0, link)
}

test "live objects may outgrow the goal, and an allocation's cost stays small" {
  var heap = Heap.new(goal: each(0, 10_000), root_slots: 1, slice_budget: 1000)
  for _ in 0..5000 { grow_chain(edit heap) }
  expect heap.size() == 24 + 5000 * 24

  // A byte never costs more than 8 units, plus rounding.
  expect heap.take_reports().all(report => report.largest_slice() <= 24 * 8 + 1)
}

test "a task whose allocations cost many slices keeps to the goal by paying its debts" {
  var heap = Heap.new(goal, root_slots: 5000, slice_budget: 20)
  while heap.finished_cycles < 10 {
    _ = heap.allocate(Task(1), 0, payload: 4000)
    while heap.debt(Task(1)) > 0 { heap.pay(Task(1)) }
  }

  expect heap.take_reports().all(report => report.peak_bytes <= goal + 4016)
}

test "without debts, any cycle that starts with room ends within the goal" (seed: u32) {
  var rng = random.new(seed)
  heap_goal = rng.between(2000, 20_000)
  idle_chance = rng.float() / 4.0
  var heap = Heap.new(heap_goal, root_slots: 40, slice_budget: 3000)
  for _ in 0..1500 {
    task = Task(rng.below(3))
    object = heap.allocate(task, rng.below(20), payload: rng.below(100))
    expect heap.debt(task) == 0
    heap.set(heap.roots(), rng.below(40), object)
    if rng.chance(idle_chance) { heap.idle() }
  }

  for report in heap.take_reports() {
    if report.start_bytes <= heap_goal - heap_goal / 16 { expect report.peak_bytes <= heap_goal }
  }
}

// Checks a report against what the test itself saw during the cycle.
fn expect_honest(report: Report, budget: Int, peak: Int, allocated: Map<Task, Int>) {
  accounts = report.accounts.values()
  expect report.peak_bytes == peak
  expect report.slice_sizes.all((size, _) => 1 <= size <= budget)
  expect report.slice_sizes.map((size, count) => size * count).sum() == report.work
  expect report.work == report.spare_work + accounts.sum(account => account.worked)
  expect report.spare_work == report.unspent_credit + accounts.sum(account => account.from_credit)
  expect Map.of_pairs(report.accounts.map((task, account) => (task, account.allocated)))
    == allocated
}

test "the rules hold while several tasks take turns at random" (seed: u32, heap_goal: u16) {
  var rng = random.new(seed)
  budget = rng.between(1, 30)
  var heap = Heap.new(heap_goal % 4000, root_slots: 4, slice_budget: budget)
  var must_survive = List<Ref>(), allocated = Map<Task, Int>(), peak = heap.size()
  for _ in 0..300 {
    live = reachable(heap)
    if not heap.is_marking() { must_survive = copy live }

    task = Task(rng.below(3))
    var fresh: Ref? = none, bytes = 0
    match rng.below(8) {
      0 | 1 | 2 => {
        (slots, payload) = (rng.below(10), rng.below(100))
        bytes = 16 + 8 * slots + payload
        fresh = heap.allocate(task, slots, payload)
      }
      3 => expect heap.idle() <= budget
      4 => {
        debt = heap.debt(task)
        expect heap.pay(task) <= min(debt, budget)
      }
      5 => if rng.chance(0.1) { heap.start_cycle() }
      else => store_somewhere(edit heap, edit rng, live, rng.choice(live))
    }

    // An allocation that ends a cycle is charged to it, and takes its memory afterward.
    reports = heap.take_reports()
    if bytes > 0 and (heap.is_marking() or not reports.is_empty()) {
      allocated.get_or_insert(task, 0) += bytes
    }

    for report in reports {
      expect must_survive.all(object => heap.has(object))
      expect_honest(report, budget, peak, allocated)
      allocated = Map()
      peak = 0
    }

    peak = max(peak, heap.size())
    if fresh is some(object) {
      must_survive.push(object)
      store_somewhere(edit heap, edit rng, live, object)
    }
  }
}

test "a loader that never pays gets every buffer, within the limit" {
  set_time_limit(120s)
  var heap = Heap.new(goal: 8_000_000, root_slots: 2, slice_budget: 1000)
  heap.set_limit(16_000_000)
  for _ in 0..100_000 { grow_chain(edit heap) }
  for _ in 0..1000 {
    heap.set(heap.roots(), 1, wait_for(edit heap, Task(2), payload: 999_984))
    expect heap.size() <= 16_000_000
  }

  reports = heap.take_reports()
  expect reports.all(report => report.peak_bytes <= 16_000_000 and report.largest_slice() <= 1000)
  expect reports.any(report => (report.accounts.get(Task(2))?.while_waiting else 0) > 0)

  var links = 0, holder = heap.roots()
  while heap.get(holder, 0) is some(link) { (links, holder) = (links + 1, link) }
  expect links == 100_000
}
