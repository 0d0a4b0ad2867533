// The terms in which the heap states its claims about waiting. As in spec.stet, none of this is
// compiled, and it has to stay apart from the code that it checks.

part of marker

// The task has waited longest, and its object would fit.
internal spec fn Heap.keeps_room(self, task: Task, bytes: Int) -> Bool {
  @waiting.is_led_by(task, bytes)
    and @hard_limit is some(limit)
    and @objects.used.bytes + bytes <= limit
}

// The task has waited longest, and a cycle that started during its wait found little enough for its
// object to fit. What was allocated during that cycle may still be in the way.
internal spec fn Heap.expects_room(self, task: Task, bytes: Int) -> Bool {
  @waiting.is_led_by(task, bytes)
    and @waiting.wait_of(task) is some(wait)
    and @finished_cycles >= wait.first_cycle
    and @hard_limit is some(limit)
    and @found_bytes + bytes <= limit
}

// Room is expected for the task's object, but what was allocated since that cycle started is still
// in the way. Once a cycle can judge the longest wait, nothing else lets it go on.
internal spec fn Heap.is_blocked_by_newer_objects(self, task: Task, bytes: Int) -> Bool {
  @expects_room(task, bytes) and not @keeps_room(task, bytes)
}

// The task is blocked in that way, and the cycle under way will leave nothing newer.
internal spec fn Heap.holds_others_up(self, task: Task, bytes: Int) -> Bool {
  @is_blocked_by_newer_objects(task, bytes) and @grown_by() == 0
}

// The object is within the limit, along with any room that's kept for another task.
internal spec fn Heap.has_room(self, task: Task, bytes: Int) -> Bool {
  if @hard_limit is some(limit) {
    @objects.used.bytes + bytes <= limit and every leader: Task {
      every kept: Size {
        if leader != task and (@keeps_room(leader, kept) or @expects_room(leader, kept)) {
          @objects.used.bytes + kept + bytes <= limit
        }
      }
    }
  }
}

// The latest finished cycle started during the wait. If it was the first to, no slot has been
// written since it started.
internal spec fn Heap.can_judge(self, wait: Wait) -> Bool {
  @finished_cycles > wait.first_cycle
    or (@finished_cycles == wait.first_cycle and @pace.first_cycle_after_write <= wait.first_cycle)
}

// The task has the wait that it had for these bytes, or else one that has only just begun. So
// asking again never puts off the cycle that will judge it.
spec fn Heap.has_kept_or_begun_wait(self, task: Task, bytes: Int, before: Heap) -> Bool {
  @waiting.wait_of(task) is some(wait)
    and wait.bytes == bytes
    and if before.waiting.wait_of(task) is some(same) and same.bytes == bytes {
      wait == same
    } else {
      wait.first_cycle == before.started_cycles() + 1
    }
}

// What `:wait` means. If the task's slice ended a cycle, that had a reason not to give it an
// answer: it can't judge the wait, or else something was allocated during it.
spec fn Heap.was_right_to_say_wait(self, task: Task, bytes: Int, before: Heap) -> Bool {
  @has_kept_or_begun_wait(task, bytes, before)
    and @waiting.wait_of(task) is some(wait)
    and if @finished_cycles > before.finished_cycles {
      not @can_judge(wait) or before.grown_by() > 0
    }
}

// Once a cycle can judge the longest wait, that only goes on while newer objects are in its way.
spec fn Heap.had_to_prolong_any_longest_wait(self, task: Task, bytes: Int, before: Heap) -> Bool {
  if before.waiting.is_led_by(task, bytes) {
    @waiting.is_led_by(task, bytes)
      and @waiting.wait_of(task) is some(wait)
      and (if before.can_judge(wait) { before.is_blocked_by_newer_objects(task, bytes) })
      and if @can_judge(wait) { @is_blocked_by_newer_objects(task, bytes) }
  }
}

// What `:out_of_memory` means. Unless the roots leave the object no room, a whole cycle has been
// tried that can judge the wait, and what it found leaves none, beside any longer wait's object.
spec fn Heap.was_right_to_refuse(self, task: Task, bytes: Int, before: Heap) -> Bool {
  limit = @hard_limit else return false
  is_judged = match before.waiting.wait_of(task) {
    some(wait) => @can_judge(wait)
    none => not before.is_marking() and @finished_cycles > before.finished_cycles
  }

  found_too_much = @found_bytes + bytes > limit or any leader: Task {
    any kept: Size {
      leader != task
        and before.waiting.is_led_by(leader, kept)
        and @found_bytes + kept + bytes > limit
    }
  }

  @objects.roots_bytes() + bytes > limit or (is_judged and found_too_much)
}

// The task took neither another's place in the line, nor the room that's kept for it. If it was
// held up, it got nothing unless the cycle ended, and then the other task is no longer blocked.
spec fn Heap.respected_other_waits(self, task: Task, before: Heap) -> Bool {
  @waiting.only_moved(task, before.waiting)
    and (every leader: Task {
      every kept: Size {
        if leader != task and before.keeps_room(leader, kept) { @keeps_room(leader, kept) }
      }
    })
    and every leader: Task {
      every kept: Size {
        if leader != task and before.holds_others_up(leader, kept) {
          if @finished_cycles == before.finished_cycles {
            @size() == before.size()
          } else {
            not @is_blocked_by_newer_objects(leader, kept)
          }
        }
      }
    }
}
