// Copying runs of slots, through the package's public calls.

import marker { Heap, Ref }
import ./helpers { ann, collect }

// A heap of 248 bytes whose roots hold two lists. `full` has five slots, which hold the objects
// that stand for the letters a to e. `empty` has eight empty slots.
type Lists { heap: Heap, full: Ref, empty: Ref, letters: List<Ref> }

fn Lists.new(slice_budget: Size = 1000) -> Lists {
  var heap = Heap.new(goal: 1_000_000, root_slots: 2, slice_budget)
  (full, empty) = (heap.allocate(ann, 5), heap.allocate(ann, 8))
  heap.set(heap.roots(), 0, full)
  heap.set(heap.roots(), 1, empty)
  letters = List.filled_by(5, _ => heap.allocate(ann, 0))
  for slot, letter in letters { heap.set(full, slot, letter) }
  Lists { heap, full, empty, letters }
}

// A letter for each slot, or a dash if it's empty.
fn Lists.show(self, object: Ref) -> Text {
  var shown = ""
  for slot in 0..@heap.slot_count(object) {
    shown.add(match @heap.get(object, slot) {
      some(held) => @name_of(held)
      none => "-"
    })
  }

  shown
}

fn Lists.name_of(self, object: Ref) -> Str {
  ["a", "b", "c", "d", "e"][@letters.find(object) else panic("the lists only hold letters")]
}

fn Lists.live_letters(self) -> Text {
  @letters.filter(letter => @heap.has(letter)).map(letter => Text(@name_of(letter))).join("")
}

fn Lists.is_untouched(self) -> Bool { @show(@full) == "abcde" and @show(@empty) == "--------" }

fn has_never_marked(heap: Heap) -> Bool { not heap.is_marking() and heap.finished_cycles == 0 }

test "a run is copied from one object to another" {
  var lists = Lists.new()
  lists.heap.copy_slots(lists.full, 1, lists.empty, 5, count: 3)
  expect lists.show(lists.empty) == "-----bcd" and lists.show(lists.full) == "abcde"
  expect lists.heap.size() == 248 and has_never_marked(lists.heap)
}

test "the runs may overlap either way, or be the same" {
  (from, to, count, expected) = each((0, 1, 4, "aabcd"), (1, 0, 4, "bcdee"), (0, 0, 5, "abcde"))
  var lists = Lists.new()
  lists.heap.copy_slots(lists.full, from, lists.full, to, count)
  expect lists.show(lists.full) == expected
}

test "empty slots are copied as empty, and what they overwrite is freed" {
  var lists = Lists.new()
  lists.heap.copy_slots(lists.empty, 0, lists.full, 3, count: 2)
  expect lists.show(lists.full) == "abc--"
  collect(edit lists.heap)
  expect lists.live_letters() == "abc" and lists.heap.size() == 216
}

test "a run that isn't within its object is refused, however large the numbers are" {
  (least, most) = (Int.min_value(), Int.max_value())
  (from, to, count) = each(
    (2, 0, 4),
    (0, 6, 3),
    (-1, 0, 1),
    (0, -1, 1),
    (1, 1, -1),
    (1, 1, most),
    (most, 0, 1),
    (0, most, 1),
    (most, most, most),
    (least, least, least),
  )

  var lists = Lists.new()
  expect lists.heap.copy_slots(lists.full, from, lists.empty, to, count) fails :no_such_slot
  expect lists.is_untouched()
}

test "a count of 0 may begin just past the last slot, and no further" {
  var lists = Lists.new()
  lists.heap.copy_slots(lists.full, 5, lists.empty, 8, count: 0)
  expect lists.heap.copy_slots(lists.full, 6, lists.empty, 0, count: 0) fails :no_such_slot
  expect lists.heap.copy_slots(lists.full, 0, lists.empty, 9, count: 0) fails :no_such_slot
  expect lists.is_untouched()
}

test "a freed source or target is refused, whatever the numbers are" {
  (first, count) = (each(0, -1), each(1, 0, -1, 100))
  var lists = Lists.new()
  lists.heap.set(lists.heap.roots(), 1, none)
  collect(edit lists.heap)
  if each(false, true) { _ = lists.heap.allocate(ann, 8) }  // This takes the freed one's place.

  expect lists.heap.copy_slots(lists.full, first, lists.empty, first, count) fails :freed
  expect lists.heap.copy_slots(lists.empty, first, lists.full, first, count) fails :freed
  expect lists.show(lists.full) == "abcde"
}

test "a heap that's at its limit can copy to its roots" {
  var lists = Lists.new()
  lists.heap.set_limit(248)
  lists.heap.copy_slots(lists.full, 4, lists.heap.roots(), 1, count: 1)
  expect lists.heap.get(lists.heap.roots(), 1) == lists.letters[4]
  expect lists.heap.size() == 248 and has_never_marked(lists.heap)
}

test "what a copy moves or overwrites survives the cycle, wherever marking has got to" {
  (from, to, left) = each((0, 1, "abcd"), (1, 0, "bcde"))
  var lists = Lists.new(slice_budget: 1)
  lists.heap.start_cycle()
  for _ in 0..each(0..23) { lists.heap.idle() }
  lists.heap.copy_slots(lists.full, from, lists.full, to, count: 4)
  expect lists.heap.is_marking()

  collect(edit lists.heap)
  expect lists.live_letters() == "abcde"
  collect(edit lists.heap)
  expect lists.live_letters() == left
}

test "a copy from garbage during a cycle keeps just its run, and a refused one keeps nothing" {
  var lists = Lists.new(slice_budget: 1)
  lists.heap.set(lists.heap.roots(), 0, none)
  lists.heap.start_cycle()
  for _ in 0..each(0..12) { lists.heap.idle() }
  lists.heap.copy_slots(lists.full, 1, lists.empty, 0, count: 2)
  expect lists.heap.copy_slots(lists.full, 0, lists.empty, 4, count: 5) fails :no_such_slot

  collect(edit lists.heap)
  expect lists.show(lists.empty) == "bc------"
  expect lists.live_letters() == "bc" and not lists.heap.has(lists.full)
}

test "a million slots are shifted in one call, which runs no slice and charges nobody" {
  set_time_limit(120s)
  slots = 1_000_000
  var heap = Heap.new(goal: 1_000_000_000, root_slots: 1)
  array = heap.allocate(ann, slots)
  heap.set(heap.roots(), 0, array)
  items = List.filled_by(slots, _ => heap.allocate(ann, 0))
  for slot, item in items { heap.set(array, slot, item) }

  if each(false, true) { heap.start_cycle() }
  heap.copy_slots(array, 0, array, 1, count: slots - 1)
  for slot in 0..slots { expect heap.get(array, slot) == items[max(slot - 1, 0)] }

  report = collect(edit heap)
  expect report.spare_work == report.work and report.accounts.is_empty()
}
