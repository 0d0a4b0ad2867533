// Why a call was refused. Every layer of the heap fails with this one type, so that a caller has
// just one to match on.

pub type Problem = freed | no_such_slot | full | wait | out_of_memory | limit_too_low

pub Problem is Shown {
  fn text(self) -> Text {
    match self {
      :freed => "the object has been freed"
      :no_such_slot => "the object has no such slot"
      :full => "the heap can't hold more than 2^32 - 1 objects or 2^56 bytes"
      :wait => "there's no room for the object yet, so ask again"
      :out_of_memory => "the object can't fit within the heap's limit"
      :limit_too_low => "the heap is already larger than that limit"
    }
  }
}
