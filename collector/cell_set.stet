// A bitmap of cell numbers, none of whose operations takes longer as the heap grows. That's what
// lets a cycle start without clearing its marks, and end without a sweep.

// Six levels of 64-bit words are enough for every u32.
const level_count = 6
const all_ones: u64 = 0xffff_ffff_ffff_ffff

// The bits only count if they were written in the set's current epoch.
type Word { bits: u64 = 0, epoch: Int = 0 }

pub type CellSet {
  // Level 0 has a bit for each cell. Each level above has a bit for each full word below it.
  levels: List<List<Word>>,
  epoch: Int = 0,
  // Every word of level 0 before this one is full.
  first_open: Int = 0,
}

pub fn CellSet.new() -> CellSet { CellSet { levels: List.filled(level_count, [Word {}]) } }

// This has to be called for a cell, or a later one, before it's added or looked up.
pub fn CellSet.make_room(edit self, cell: u32) {
  var at = Int(cell) >> 6
  for edit level in @levels {
    if at < level.size { return }
    level.grow_to(at + 1, Word {})
    at >>= 6
  }
}

pub fn CellSet.clear(edit self) {
  @epoch += 1
  @first_open = 0
}

pub inline fn CellSet.has(self, cell: u32) -> Bool {
  (@bits_of(@levels[0][cell >> 6]) & bit(cell)) != 0
}

// Returns false if the cell was there already.
pub inline fn CellSet.add(edit self, cell: u32) -> Bool {
  before = @bits_of(@levels[0][cell >> 6])
  bits = before | bit(cell)
  if bits == before { return false }

  @levels[0][cell >> 6] = Word { bits, epoch: @epoch }
  if bits == all_ones { @note_full_word(cell >> 6) }
  true
}

// Returns the lowest number that isn't in the set. It may be one that there's no room for yet.
pub fn CellSet.first_absent(edit self) -> Int {
  if @bits_at(0, @first_open) == all_ones {
    @first_open = 0
    for level in reverse 1..level_count { @first_open = @first_zero(level, @first_open) }
  }

  @first_zero(0, @first_open)
}

fn CellSet.note_full_word(edit self, word: u32) {
  var below = word
  for level in 1..level_count {
    bits = @bits_at(level, below >> 6) | bit(below)
    @levels[level][below >> 6] = Word { bits, epoch: @epoch }
    if bits != all_ones { return }
    below >>= 6
  }
}

fn CellSet.first_zero(self, level: Int, word: Int) -> Int {
  word * 64 + (~@bits_at(level, word)).trailing_zeros()
}

// The words past the end of a level are empty.
fn CellSet.bits_at(self, level: Int, word: Int) -> u64 {
  if @levels[level].get(word) is some(found) { @bits_of(found) } else { 0 }
}

fn CellSet.bits_of(self, word: Word) -> u64 {
  if word.epoch == @epoch { word.bits } else { 0 }
}

fn bit(position: u32) -> u64 { u64(1) << (position & 63) }
