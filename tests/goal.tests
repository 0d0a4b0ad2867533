// Goals that change during a cycle, through the package's public calls.

import marker { Heap, Report }
import random
import ./helpers { ann, bo, collect, finish_cycle, marking_heap, only_report, tight_heap }

test "a lower goal applies to the cycle that's under way, and to the next" {
  var heap = marking_heap()
  heap.set_goal(9000)
  expect heap.goal() == 9000 and finish_cycle(edit heap).goal == 9000
  _ = heap.allocate(ann, 0, payload: 500)
  expect finish_cycle(edit heap).goal == 9000
}

test "lowering the goal does no marking, and moves no debt or credit" {
  var heap = marking_heap()
  _ = heap.allocate(ann, 0, payload: 3980)
  heap.idle()
  heap.set_goal(9000)
  expect heap.debt(ann) == 150

  report = finish_cycle(edit heap)
  expect (report.work, report.spare_work, report.unspent_credit) == (1000, 900, 900)
  expect report.slice_sizes == Map.of_pairs([(100, 10)]) and report.accounts[ann].debt == 150
}

// A heap of 800,016 bytes whose first cycle has just started.
fn heap_of_empty_roots(goal: Int) -> Heap {
  var heap = Heap.new(goal, root_slots: 100_000)
  heap.start_cycle()
  heap
}

// Takes objects of 10,016 bytes until the cycle ends, and pays each debt before the next.
fn finish_within(edit heap: Heap, most_bytes: Int) -> Report {
  while heap.is_marking() {
    _ = heap.allocate(ann, 0, payload: 10_000)
    expect heap.size() <= most_bytes
    while heap.debt(ann) > 0 { heap.pay(ann) }
  }

  only_report(edit heap)
}

test "a cycle keeps to a goal that's lowered while it runs" {
  var heap = heap_of_empty_roots(goal: each(100_000_000, 1 << 40))
  heap.set_goal(2_000_000)
  expect finish_within(edit heap, 2_010_016).goal == 2_000_000
}

test "a cycle keeps to a limit that's set below its goal, and nobody has to wait" {
  var heap = heap_of_empty_roots(goal: each(100_000_000, 1 << 40))
  heap.set_limit(2_000_000)
  expect finish_within(edit heap, 2_000_000).goal == 2_000_000
}

test "a cycle whose goal drops below the heap's size ends before that grows by a sixteenth" {
  var heap = heap_of_empty_roots(goal: each(100_000_000, 1 << 40))
  heap.set_goal(500_000)
  expect finish_within(edit heap, 860_033).goal == 500_000
}

test "a raised goal waits for the next cycle" {
  var heap = heap_of_empty_roots(goal: 2_000_000)
  heap.set_goal(100_000_000)
  expect finish_within(edit heap, 2_010_016).goal == 2_000_000
}

test "a cycle whose limit is removed keeps it as its goal, and the next one doesn't" {
  var heap = tight_heap()
  heap.start_cycle()
  heap.set_limit(none)
  expect finish_cycle(edit heap).goal == 1000
  expect collect(edit heap).goal == 1_000_000
}

// The size that a cycle which started now with this goal would promise to keep within.
fn promised_size(heap: Heap, goal: Int) -> Int { max(goal, heap.size() + heap.size() / 16) }

test "a cycle keeps the promise of every goal that it has had" (seed: u32) {
  var rng = random.new(seed), heap = Heap.new(0, rng.between(50, 400), rng.between(1, 30))
  for _ in 0..10 {
    var lowest = rng.below(1 << rng.between(10, 20))
    heap.set_limit(none)
    heap.set_goal(lowest)
    heap.start_cycle()

    // Bo never pays, so the promises that were made before he allocated no longer hold.
    var ceiling: Int? = promised_size(heap, lowest)
    while heap.is_marking() {
      if ceiling is some(bytes) { expect heap.size() <= bytes }
      match rng.below(30) {
        0 => heap.idle()
        1 => if rng.chance(0.2) {
          _ = heap.allocate(bo, 0, rng.below(20_000)) catch :wait | :out_of_memory {}
          heap.give_up(bo)
          ceiling = none
        }
        2..=4 => {
          goal = change_goal(edit heap, edit rng, lowest)
          if goal < lowest {
            lowest = goal
            ceiling = min(promised_size(heap, goal), ceiling else Int.max_value())
          }
        }
        else => allocate_and_pay(edit heap, edit rng)
      }
    }

    expect heap.take_reports().map(report => report.goal) == [lowest]
  }
}

// Moves the goal or the limit, by a little or a lot, and returns the smaller of the two.
fn change_goal(edit heap: Heap, edit rng: random.Rng, near: Int) -> Int {
  bytes = if rng.chance(0.7) { max(near - rng.below(50), 0) } else { rng.between(0, 2 * near) }
  debt = heap.debt(bo)
  if bytes >= heap.size() and rng.chance(0.3) {
    heap.set_limit(bytes)
  } else {
    heap.set_goal(bytes)
  }

  expect heap.is_marking() and heap.debt(ann) == 0 and heap.debt(bo) == debt
  min(heap.goal(), heap.limit() else heap.goal())
}

fn allocate_and_pay(edit heap: Heap, edit rng: random.Rng) {
  (slots, payload) = (rng.below(10), rng.below(1 << rng.below(10)))
  object = heap.allocate(ann, slots, payload) catch :wait | :out_of_memory { return }
  heap.set(heap.roots(), rng.below(50), object)

  // However often the goal has dropped, a byte never costs more than 8 units, plus rounding.
  expect heap.debt(ann) <= 8 * (16 + 8 * slots + payload) + 1
  while heap.debt(ann) > 0 { heap.pay(ann) }
}
