// A pacer with a goal of 16,000 bytes, whose cycles each left 4,000 and took 300 units of work.
fn after_cycles(spare_work_and_allocated: [(Size, Size)]) -> Pacer {
  var pacer = Pacer.new(16_000)
  for (spare_work, allocated) in spare_work_and_allocated {
    pacer.learn(Outcome { work: 300, spare_work, allocated, survived: 4000 })
  }

  pacer
}

test "with no spare time to count on, a cycle starts halfway to the goal" {
  expect after_cycles([]).trigger() == 8000
  expect after_cycles([(0, 2000)]).trigger() == 10_000
}

test "the more spare time there was, the later a cycle starts, up to 15/16 of the goal" {
  expect after_cycles([(100, 1000)]).trigger() == 11_500
  expect after_cycles([(300, 1000)]).trigger() == 14_500
  expect after_cycles([(300, 0)]).trigger() == 15_000
}

test "one busy cycle brings the start forward at once, and quiet ones put it back gradually" {
  expect after_cycles([(300, 1000), (100, 1000)]).trigger() == 11_500
  expect after_cycles([(100, 1000), (300, 1000)]).trigger() == 13_000
}

test "the early bytes pay for the expected work, and the late ones for all the rest" {
  prices = after_cycles([(0, 2000)]).prices(Totals { bytes: 11_200, work: 1500 })
  expect prices.runway == 4800
  expect prices.cost(0, 3600) / fractions_per_unit == 300
  expect prices.cost(0, 4800) / fractions_per_unit == 1500
}

test "a heap that's over its goal still gets a runway" {
  prices = after_cycles([(0, 2000)]).prices(Totals { bytes: 32_000, work: 4000 })
  expect prices.runway == 2000
}

test "splitting an allocation doesn't change its cost" (so_far: u16, first: u16, second: u16) {
  prices = after_cycles([(0, 2000)]).prices(Totals { bytes: 11_200, work: 1500 })
  expect prices.cost(so_far, Int(first) + second)
    == prices.cost(so_far, first) + prices.cost(Int(so_far) + first, second)
}

test "raised prices are the higher of the two, and turn late as soon as either would" {
  prices = Prices { runway: 4000, early_bytes: 3000, early: 10, late: 90 }
  fresh = Prices { runway: 2000, early_bytes: 1500, early: 20, late: 50 }
  expect prices.raised_to(fresh, so_far: 1000).cost(1000, 2000) == 1500 * 20 + 500 * 90
  expect prices.raised_to(fresh, so_far: 2500).cost(2500, 2000) == 500 * 20 + 1500 * 90
}

test "a program with no spare time can allocate for ever" {
  var pacer = Pacer.new(16_000)
  for _ in 0..1000 { pacer.note_allocation(1 << 55) }
  pacer.note_spare_time()
  expect pacer.is_due_in_spare_time(16)
}

test "a write makes a cycle due in spare time while the heap is over its goal, until one starts" {
  var pacer = Pacer.new(16_000)
  for _ in 0..3 {
    expect not pacer.is_due_in_spare_time(16_001)
    pacer.note_write()
    expect pacer.is_due_in_spare_time(16_001) and not pacer.is_due_in_spare_time(16_000)
    pacer.note_cycle_start()
  }

  expect pacer.was_written_since(2) and not pacer.was_written_since(3)
}

type Event = set_goal(u16) | cycle(work_by_tasks: u8, spare_work: u8, allocated: u16, survived: u16)

test "whatever the goal has been, a cycle only starts late if spare time can do its work" (
  first_goal: u16,
  events: List<Event>,
) {
  var pacer = Pacer.new(first_goal)
  var last = Outcome { work: 1, spare_work: 0, allocated: 0, survived: 0 }
  for event in events {
    match event {
      :set_goal(goal) => pacer.set_goal(goal)
      :cycle(work_by_tasks, spare_work, allocated, survived) => {
        last = Outcome {
          work: 1 + Int(work_by_tasks) + spare_work,
          spare_work,
          allocated,
          survived,
        }

        pacer.learn(last)
      }
    }

    latest = pacer.goal - pacer.goal / 16
    earliest = min((last.survived + pacer.goal).ceil_div(2), latest)
    expect earliest <= pacer.trigger() <= latest

    if pacer.trigger() > earliest {
      runway = pacer.goal - pacer.trigger()
      expect last.spare_work > 0 and runway * last.spare_work >= last.allocated * last.work
    }
  }
}

test "with any goals and no writes, spare time starts a cycle just if the last burst would" (
  goals_and_bytes: List<(u16, u16)>,
  goal: u16,
  heap_bytes: u16,
) {
  var pacer = Pacer.new(0)
  for (earlier_goal, bytes) in goals_and_bytes {
    pacer.set_goal(earlier_goal)
    pacer.note_allocation(bytes)
  }

  pacer.note_allocation(16)
  pacer.set_goal(goal)
  pacer.note_spare_time()
  burst = 16 + goals_and_bytes.sum(step => Int(step.1))
  expect pacer.is_due_in_spare_time(heap_bytes) == (heap_bytes + burst > pacer.trigger())
}
