const ann = Task(1)
const bo = Task(2)
const cy = Task(3)

test "room is kept only for the task that has waited longest, and only if its object would fit" {
  var line = Line.new()
  expect line.room_kept_from(cy, free: 1000) == 0

  line.join(ann, 700, first_cycle: 1)
  line.join(bo, 100, first_cycle: 1)
  expect line.room_kept_from(bo, free: 700) == 700 and line.room_kept_from(cy, free: 1000) == 700
  expect line.room_kept_from(cy, free: 699) == 0 and line.room_kept_from(ann, free: 1000) == 0
}

test "a task keeps its wait if it joins again, and goes to the back if it left first" {
  var line = Line.new()
  line.join(ann, 700, first_cycle: 1)
  line.join(bo, 100, first_cycle: 1)
  line.join(ann, 700, first_cycle: 2)
  expect line.wait_of(ann)?.first_cycle == 1 and line.room_kept_from(cy, free: 1000) == 700

  line.leave(ann)
  expect line.wait_of(ann) is none
  line.join(ann, 700, first_cycle: 2)
  expect line.wait_of(ann)?.first_cycle == 2 and line.room_kept_from(cy, free: 1000) == 100
}

test "a long line keeps its order when tasks leave from the middle" {
  var line = Line.new()
  for number in 1..=3000 { line.join(Task(-number), number, first_cycle: 1) }
  for number in 1..=3000 {
    if number % 3 != 0 { line.leave(Task(-number)) }
  }

  for number in 3..=3000 by 3 {
    expect line.room_kept_from(ann, free: 3000) == number
    line.leave(Task(-number))
  }

  expect line.room_kept_from(ann, free: 3000) == 0
}
