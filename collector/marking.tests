// Returns an array of objects that have no slots, and a trace that has just started from it.
fn array_of_leaves(count: Size) -> (Store, Trace) {
  var objects = Store.new(), marking = Trace.new()
  _ = objects.put(0, count, 0)
  for leaf in 1..=count {
    _ = objects.put(u32(leaf), 0, 0)
    _ = objects.replace_target(0, leaf - 1, u32(leaf))
  }

  marking.marks.make_room(u32(count))
  marking.restart()
  (objects, marking)
}

test "a slice stops inside a giant array, and the next one resumes there" {
  budget = each(1, 7, 100, 1000)
  (built, started) = array_of_leaves(10_500)
  var objects = built, marking = started

  // The queues show how many slots and objects were really visited, whatever `scan` reports.
  for slices in 1..=21_000 / budget {
    expect marking.scan(edit objects, budget) == budget
    slots_visited = marking.found.size + marking.gray.size + marking.loaded
    objects_visited = 1 + marking.scanned - marking.unfinished.size
    expect slots_visited + objects_visited == slices * budget
  }

  expect marking.scan(edit objects, 20_000) == 1 and marking.is_complete()
}
