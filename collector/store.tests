test "a cell never gives the same reference twice, even once its count has run out" {
  slots = each(0, inline_slots, inline_slots + 1)
  payload = each(0, payload_limit - 1, payload_limit, 0xffff_ffff)
  var store = Store.new()
  var earlier: List<Ref> = [store.put(0, 0, 0)]
  store.cells[0].header = worn_out - 3 * one_reuse
  for _ in 0..6 {
    object = store.put(0, slots, payload)
    expect store.targets(0) == List.filled(slots, no_cell) and store.payload(0) == payload
    expect store.ref_to(0) == object and not earlier.has(object)
    for slot in 0..slots { expect store.replace_target(0, slot, 77) == no_cell }
    earlier.push(object)
  }

  expect store.box_count() == 1
}
