// The tasks that are waiting for room, in the order that they began to wait. Any of them may leave,
// and no call walks the line.

import sorted { SortedMap }
import ./ledger { Task }

pub data Wait {
  bytes: Size,
  // The number of the first cycle to start during the wait.
  first_cycle: Int,
  // An earlier wait has a lower number.
  place: Int,
}

pub type Line {
  waits: Map<Task, Wait> = Map(),
  by_place: SortedMap<Int, Task> = SortedMap.new(),
  next_place: Int = 0,
}
  claim @by_place.is_valid()
  claim every task, wait in @waits {
    wait.place < @next_place and @by_place.get(wait.place) == task
  }
  claim every entry in @by_place.entries() { @waits.get(entry.value)?.place == entry.key }

// The task is waiting for this many bytes, and none has waited longer.
pub spec fn Line.is_led_by(self, task: Task, bytes: Int) -> Bool {
  @waits.get(task) is some(wait)
    and wait.bytes == bytes
    and every _, other in @waits { wait.place <= other.place }
}

// Every other task has the wait that it had, and hasn't been overtaken.
pub spec fn Line.only_moved(self, task: Task, before: Line) -> Bool {
  (every other: Task {
    other == task or @waits.get(other) == before.waits.get(other)
  })
    and every leader: Task {
      every size: Size {
        if leader != task and before.is_led_by(leader, size) { @is_led_by(leader, size) }
      }
    }
}

pub proof fn only_one_leads(line: Line, task: Task, bytes: Int) {
  claim every other: Task {
    every size: Size {
      if line.is_led_by(task, bytes) and line.is_led_by(other, size) { other == task }
    }
  }
}

pub fn Line.new() -> Line {
  claim every task: Task { result.wait_of(task) is none }

  Line {}
}

pub fn Line.wait_of(self, task: Task) -> Wait? { @waits.get(task) }

// Puts the task at the back of the line. If it's waiting already, it keeps that wait.
pub fn Line.join(edit self, task: Task, bytes: Size, first_cycle: Int) {
  claim @wait_of(task) is some(wait) and match (old self).wait_of(task) {
    some(same) => wait == same
    none => wait.bytes == bytes and wait.first_cycle == first_cycle
  }

  claim @only_moved(task, old self)
  claim every leader: Task {
    every size: Size {
      if leader != task {
        @is_led_by(leader, size) == (old self).is_led_by(leader, size)
      }
    }
  }

  if @waits.has(task) { return }

  @waits[task] = Wait { bytes, first_cycle, place: @next_place }
  _ = @by_place.put(@next_place, task)
  @next_place += 1
}

pub fn Line.leave(edit self, task: Task) {
  claim @wait_of(task) is none and @only_moved(task, old self)
  claim if (old self).wait_of(task) is none { identical(self, old self) }

  if @waits.swap_remove(task) is some(wait) { _ = @by_place.remove(wait.place) }
}

// The wait of the task that has waited longest, unless that's this one.
pub fn Line.leader_ahead_of(self, task: Task) -> Wait? {
  claim every leader: Task {
    every size: Size {
      if @is_led_by(leader, size) {
        result == if leader != task { @wait_of(leader) } else { none }
      }
    }
  }

  claim if result is some(wait) {
    any leader: Task { leader != task and @is_led_by(leader, wait.bytes) }
  }

  front = try @by_place.first()
  if front.value != task { @waits[front.value] } else { none }
}
