// The rules under a hard limit: when an object fits, whom room is kept for, and when a wait is
// hopeless.

part of marker

// Runs one slice for an object that doesn't fit, unless that's hopeless. Returns if it then fits.
fn Heap.wait_for_room(edit self, task: Task, bytes: Size) fails Problem {
  proved require not @has_room(task, bytes)
  proved require if @waiting.wait_of(task) is some(wait) { wait.bytes == bytes }
  claim Space.mark.calls.size <= 1 and Ledger.book_waiting.calls.size == Space.mark.calls.size
  claim before Space.mark(_, budget) { budget == old @slice_budget }
  claim if succeeds or fails :wait { Space.mark called }
  claim if fails :wait { @was_right_to_say_wait(task, bytes, old self) }
  claim if fails :out_of_memory { @was_right_to_refuse(task, bytes, old self) }
  claim @waiting.only_moved(task, old @waiting)
  claim Ledger.charge never called
    and Ledger.spend_credit never called
    and Ledger.repay never called

  // Only the end of a cycle makes room, so the object isn't missing from any cycle's books.
  claim if succeeds { @has_room(task, bytes) and not @is_marking() }
  claim if succeeds { @finished_cycles > old @finished_cycles }

  if not @is_hopeless(task, bytes) {
    @waiting.join(task, bytes, first_cycle: @pace.next_cycle)
    @start_cycle()
    _ = @run_slice(@slice_budget, :waiting(task))
    if @fits(task, bytes) { return }
    if not @is_hopeless(task, bytes) { fail :wait }
  }

  @waiting.leave(task)
  fail :out_of_memory
}

fn Heap.fits(self, task: Task, bytes: Size) -> Bool {
  claim result == @has_room(task, bytes)

  limit = @hard_limit else return true
  @size() + @room_kept_from(task, limit) + bytes <= limit
}

// Room is kept for the task that has waited longest if its object fits, or would but for what was
// allocated since the latest finished cycle started. Otherwise others could refill it every cycle.
fn Heap.room_kept_from(self, task: Task, limit: Size) -> Size {
  wait = @waiting.leader_ahead_of(task) else return 0
  is_expected = @finished_cycles >= wait.first_cycle and @found_bytes + wait.bytes <= limit
  if @size() + wait.bytes <= limit or is_expected { wait.bytes } else { 0 }
}

// A cycle keeps what has died since it began. So one that started before the wait shows nothing,
// and nor does the first to start during it, if the task may have dropped something since. Any
// later one counts, or writes could make a wait last for ever.
fn Heap.is_hopeless(self, task: Task, bytes: Size) -> Bool {
  limit = @hard_limit else return false
  if @objects.roots_bytes() + bytes > limit { return true }

  wait = @waiting.wait_of(task) else return false
  deciding_cycle = wait.first_cycle + Int(@pace.was_written_since(wait.first_cycle))
  @finished_cycles >= deciding_cycle and @found_bytes + @room_kept_from(task, limit) + bytes > limit
}
