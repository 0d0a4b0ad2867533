const ann = Task(1)
const bo = Task(2)
const cy = Task(3)

test "the task that has waited longest is ahead of every other" {
  var line = Line.new()
  expect line.leader_ahead_of(cy) is none

  line.join(ann, 700, first_cycle: 1)
  line.join(bo, 100, first_cycle: 1)
  expect line.leader_ahead_of(bo)?.bytes == 700 and line.leader_ahead_of(cy)?.bytes == 700
  expect line.leader_ahead_of(ann) is none
}

test "a task keeps its wait if it joins again, and goes to the back if it left first" {
  var line = Line.new()
  line.join(ann, 700, first_cycle: 1)
  line.join(bo, 100, first_cycle: 1)
  line.join(ann, 700, first_cycle: 2)
  expect line.wait_of(ann)?.first_cycle == 1 and line.leader_ahead_of(cy)?.bytes == 700

  line.leave(ann)
  expect line.wait_of(ann) is none
  line.join(ann, 700, first_cycle: 2)
  expect line.wait_of(ann)?.first_cycle == 2 and line.leader_ahead_of(cy)?.bytes == 100
}

test "a long line keeps its order when tasks leave from the middle" {
  var line = Line.new()
  for number in 1..=3000 { line.join(Task(-number), number, first_cycle: 1) }
  for number in 1..=3000 {
    if number % 3 != 0 { line.leave(Task(-number)) }
  }

  for number in 3..=3000 by 3 {
    expect line.leader_ahead_of(ann)?.bytes == number
    line.leave(Task(-number))
  }

  expect line.leader_ahead_of(ann) is none
}
