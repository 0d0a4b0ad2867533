// What a heap holds, and the claims that every call keeps.

part of marker

pub type Heap {
  pub readonly slice_budget: Budget,
  pub readonly finished_cycles: Int = 0,
  internal readonly objects: Space,
  // The goal as it was set. The pacer's is the limit instead, if that's smaller.
  soft_goal: Size,
  hard_limit: Size? = none,
  internal readonly pace: Pacer,
  cycle: Cycle? = none,
  internal readonly waiting: Line = Line.new(),
  // What the latest finished cycle found: the bytes that were there when it started, and survived.
  internal readonly found_bytes: Int = 0,
  reports: List<Report> = [],
}
  claim (@cycle is not none) == @objects.is_marking and @finished_cycles == @objects.finished_cycles
  claim if @cycle is some(cycle) { cycle.is_on_pace(@objects) and cycle.goal <= @pace.goal }

  // The heap's size never exceeds its limit.
  claim if @hard_limit is some(limit) { @objects.used.bytes <= limit }
  claim every method except [allocate] { @objects.used.bytes <= old @objects.used.bytes }
  claim every method except [set_limit, set_bounds] { @hard_limit == old @hard_limit }
  claim every method except [set_goal, set_bounds] { @soft_goal == old @soft_goal }
  claim @pace.goal == min(@soft_goal, @hard_limit else @soft_goal)

  // A wait only starts or ends when its task asks or gives up, and it outlasts a cycle's end.
  claim every method except [allocate, wait_for_room, give_up] { identical(@waiting, old @waiting) }

  // Each task is waiting for the next cycle to start, or for one that already has.
  claim every task: Task {
    if @waiting.wait_of(task) is some(wait) { wait.first_cycle <= @pace.next_cycle }
  }

  // What a cycle found leaves out all that was allocated during it.
  claim @grown_by() >= 0 and @found_bytes <= @objects.used.bytes
  claim every method {
    if @finished_cycles == old @finished_cycles {
      @found_bytes == old @found_bytes
    } else {
      @found_bytes + (old self).grown_by() <= @objects.used.bytes
    }
  }
  claim every method except [allocate] {
    if @finished_cycles == old @finished_cycles {
      @objects.used.bytes == old @objects.used.bytes
    } else {
      @found_bytes + (old self).grown_by() == @objects.used.bytes
    }
  }

  // The pacer is told of each cycle that starts, and of no write that didn't happen.
  claim @pace.first_cycle_after_write <= @pace.next_cycle == @started_cycles() + 1
  claim every method except [set, copy_slots] { @has_no_new_write(old self) }

  // proved.stet builds its rules about what survives and what's freed from these.
  claim every method { @objects.keeps_protected(old @objects) }
  claim every method { @objects.frees_for_good(old @objects) }
  claim every method except [set, copy_slots] { @objects.keeps_slots(old @objects) }
  claim every method except [set, copy_slots] { @objects.frees_garbage(old @objects) }

  claim every method {
    @finished_cycles == old @finished_cycles
      or (@finished_cycles == old @finished_cycles + 1 and not @objects.is_marking)
  }

  // A call runs one slice at most, and that's within the budget.
  claim every pub method {
    Space.mark.calls.size <= 1 and @slice_budget == old @slice_budget
  }
  claim every pub method {
    before Space.mark(_, budget) { budget <= old @slice_budget }
  }
  claim every pub method except [allocate, pay, idle] { Space.mark never called }
  claim every pub method except [idle] { Ledger.earn never called }

  // A cycle keeps the size that it started with, and the lowest goal since then.
  claim every method {
    if @cycle is some(cycle) {
      match old @cycle {
        some(same) =>
          cycle.goal == min(same.goal, @pace.goal) and cycle.start_bytes == same.start_bytes
        none => cycle.goal == old @pace.goal and cycle.start_bytes == old @objects.used.bytes
      }
    }
  }

  // It makes a promise about the heap's size with each goal that it takes, and keeps them all.
  claim every method {
    if @cycle_goal() is some(goal) and (old self).cycle_goal() != goal {
      @ceiling() <= pacer.promised_size(old @objects.used.bytes, goal)
    }
  }
  claim every method {
    if old @objects.is_marking and @objects.is_marking { @ceiling() <= (old self).ceiling() }
  }

  // A new goal or limit moves no debt or credit.
  claim every method except [allocate, charge, wait_for_room, pay, idle, run_slice] {
    if old @cycle is some(same) { @cycle is some(cycle) and identical(cycle.books, same.books) }
  }

  // Its bills only grow by the price of the bytes that it counts.
  claim every method except [set_goal, set_limit, set_bounds] {
    if @objects.is_marking { @unbilled_price_rise() == (old self).unbilled_price_rise() }
  }

  // Nothing but a task's own allocation puts it in debt.
  claim every method except [allocate, charge] {
    every task: Task { @debt(task) <= (old self).debt(task) }
  }
