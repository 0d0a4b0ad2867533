// The tasks that are waiting for room, in the order that they began to wait. Any of them may leave,
// and no call walks the line.

import sorted { SortedMap }
import ./ledger { Task }

pub data Wait {
  bytes: Size,
  // The number of the first cycle to start during the wait.
  first_cycle: Int,
  // An earlier wait has a lower number.
  place: Int,
}

pub type Line {
  waits: Map<Task, Wait> = Map(),
  by_place: SortedMap<Int, Task> = SortedMap.new(),
  next_place: Int = 0,
}

pub fn Line.new() -> Line { Line {} }

pub fn Line.wait_of(self, task: Task) -> Wait? { @waits.get(task) }

// Puts the task at the back of the line. If it's waiting already, it keeps that wait.
pub fn Line.join(edit self, task: Task, bytes: Size, first_cycle: Int) {
  if @waits.has(task) { return }

  @waits[task] = Wait { bytes, first_cycle, place: @next_place }
  _ = @by_place.put(@next_place, task)
  @next_place += 1
}

pub fn Line.leave(edit self, task: Task) {
  if @waits.swap_remove(task) is some(wait) { _ = @by_place.remove(wait.place) }
}

// How much of the `free` bytes is kept for a task other than this one. Only the task that has
// waited longest has any kept, and only while its object would fit.
pub fn Line.room_kept_from(self, task: Task, free: Int) -> Size {
  front = @by_place.first() else return 0
  bytes = @waits[front.value].bytes
  if front.value != task and bytes <= free { bytes } else { 0 }
}
