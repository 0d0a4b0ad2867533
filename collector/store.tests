test "a cell never gives the same reference twice, even once its count has run out" {
  slots = each(0, inline_slots, inline_slots + 1)
  payload = each(0, payload_limit - 1, payload_limit, 0xffff_ffff)
  var store = Store.new()
  var earlier: List<Ref> = [store.put(0, 0, 0)]
  store.cells[0].header = worn_out - 3 * one_reuse
  for _ in 0..6 {
    object = store.put(0, slots, payload)
    expect store.targets(0) == List.filled(slots, no_cell) and store.payload(0) == payload
    expect store.ref_to(0) == object and not earlier.has(object)
    for slot in 0..slots { expect store.replace_target(0, slot, 77) == no_cell }
    earlier.push(object)
  }

  expect store.box_count() == 1
}

test "any run is copied within an object or between two, however they're laid out" {
  var before = Store.new()
  for cell in u32(0)..2 {
    // A large payload boxes an object that has few slots.
    (slots, payload) = each((0, 0), (3, 0), (inline_slots, 0), (inline_slots + 2, 0), (3, 1 << 20))
    _ = before.put(cell, slots, payload)
    for slot in 1..slots {
      _ = before.replace_target(cell, slot, 100 * cell + u32(slot))
    }
  }

  source: u32 = each(0, 1)
  for from in 0..=before.targets(source).size {
    for to in 0..=before.targets(1).size {
      for count in 0..=min(before.targets(source).size - from, before.targets(1).size - to) {
        var store = copy before
        store.copy_targets(source, from, 1, to, count)

        (run, kept) = (before.targets(source)[from..from + count], before.targets(1))
        expect store.targets(1) == kept[..to] + run + kept[to + count..]
        expect store.targets(0) == before.targets(0)
        expect store.ref_to(1) == before.ref_to(1) and store.payload(1) == before.payload(1)
      }
    }
  }
}
