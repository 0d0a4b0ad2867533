test "each slot starts empty, and keeps what's stored in it" {
  count = each(1, inline_slots, inline_slots + 1, 100)
  var space = Space.new(1)
  object = space.allocate(count, 0)
  leaves = List.filled_by(count, _ => space.allocate(0, 0))
  for slot, leaf in leaves {
    expect space.get(object, slot) is none
    space.set(object, slot, leaf)
  }

  space.set(object, 0, none)
  expect space.slot_count(object) == count and space.get(object, 0) is none
  for slot in 1..count { expect space.get(object, slot) == leaves[slot] }
}

test "a slot that the object doesn't have is refused" {
  count = each(0, 2, inline_slots + 1)
  slot = each(-1, count, Int.max_value())
  var space = Space.new(1)
  object = space.allocate(count, 0)
  expect space.get(object, slot) fails :no_such_slot
  expect space.set(object, slot, object) fails :no_such_slot
}

test "an object takes 16 bytes, 8 for each slot, and its payload" {
  var space = Space.new(2)
  expect space.bytes == 32 and space.slot_count(space.roots()) == 2
  _ = space.allocate(3, 100)
  expect space.bytes == 32 + 140
}
