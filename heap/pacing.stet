// Keeping the heap to its goal: telling the pacer what that is, charging tasks for their objects,
// and running the slices that move a cycle on.

part of marker

// Who runs a slice, and why.
type Worker = spare_time | paying(Task) | waiting(Task)

// The pacer, and any cycle that's under way, work to the smaller of the goal and the limit.
fn Heap.set_bounds(edit self, goal: Size, limit: Size?) {
  proved require if limit is some(bytes) { @size() <= bytes }

  (@soft_goal, @hard_limit) = (goal, limit)
  @pace.set_goal(min(goal, limit else goal))
  if edit @cycle is some(cycle) { cycle.take_lower_goal(@pace, @objects) }
}

// Has the task pay for an object that fits, in a new cycle if one is due.
fn Heap.charge(edit self, task: Task, bytes: Size) {
  claim Space.mark.calls.size <= 1 and Ledger.repay.calls.size == Space.mark.calls.size
  claim Ledger.book_waiting never called and Heap.wait_for_room never called
  claim Ledger.charge.calls.size <= 1
  claim if (old self).is_marking() or @is_marking() { Ledger.charge(task: task) called }
  claim after Ledger.charge(_, payer, _, _) returned _ { Heap.pay(task: payer) called }
  claim @put_no_other_task_in_debt(task, old self)

  // So the object keeps the heap on pace.
  claim if @is_marking() {
    @ceiling() + bytes
      <= if (old self).is_marking() {
        (old self).ceiling()
      } else {
        pacer.promised_size(@size(), @pace.goal)
      }
  }

  claim if not @is_marking() and @finished_cycles == old @finished_cycles {
    @size() + bytes <= @pace.goal - @pace.goal / 16
  }

  if @size() + bytes > @pace.trigger() { @start_cycle() }

  edit cycle = @cycle else return
  cycle.books.charge(task, bytes, cycle.prices.cost(cycle.allocated, bytes))
  cycle.allocated += bytes
  @pay(task)
}

// Runs one slice, and ends the cycle if that completes it.
fn Heap.run_slice(edit self, budget: Size, worker: Worker) -> Size {
  edit cycle = @cycle else panic("only a cycle runs slices")
  work = @objects.mark(budget)
  cycle.work += work
  cycle.slice_sizes.increment(work)
  match worker {
    :spare_time => cycle.books.earn(work)
    :paying(task) => cycle.books.repay(task, work)
    :waiting(task) => cycle.books.book_waiting(task, work)
  }

  if not @objects.is_marking and @cycle.take() is some(ended) {
    @finished_cycles += 1
    @found_bytes = ended.found_bytes(@objects)
    @pace.learn(ended.outcome(@objects))
    @reports.push(ended.report(@finished_cycles, @objects))
  }

  work
}
