// A bitmap of cell numbers, none of whose operations takes longer as the heap grows. That's
// what lets a cycle start without clearing its marks, and end without a sweep.
//
// It takes one bit for each cell, so that it mostly stays in the processor's cache. Clearing
// only starts a new epoch, and the words are wiped later, a block at a time.

import ./full_words { FullWords, all_ones, first_zero, is_bit_set, with_bit }

const words_per_block = 8

pub type CellSet {
  words: List<u64> = [],
  // This many of the first words are known to be current, so most calls needn't look at an epoch.
  current_words: Size = 0,
  first_open: Size = 0,
  epoch: Int = 0,
  // For each block, the epoch in which it was last wiped.
  wiped_in: List<Int> = [],
  full: FullWords,
} where current_words <= words.size and words.size == wiped_in.size * words_per_block
  claim @words.size <= 1 << 26 and @current_words % words_per_block == 0
  claim every epoch in @wiped_in { epoch <= @epoch }
  claim every block in 0..@current_words / words_per_block { @wiped_in[block] == @epoch }
  claim every at: Size { @full.holds(at) == (@word_at(at) == all_ones) }
  claim every at in 0..@first_open { @full.holds(at) }

// What the set means. Each call's claims are in these terms.
pub spec fn CellSet.holds(self, cell: Int) -> Bool {
  opaque
  has_bit(@word_at(cell / 64), cell % 64)
}

pub spec fn CellSet.members(self) -> SpecSet<Int> {
  opaque

  claim every cell: u32 { result.has(cell) == @holds(cell) }

  SpecSet.of(range_list(0, 1 << 32)).filter(cell => @holds(cell))
}

// A number for each cell, such as the work of marking it.
pub spec data Weights { by_cell: List<Int> }

pub spec fn Weights.at(self, cell: Int) -> Int {
  opaque

  claim result >= 0

  max(@by_cell.get(cell) else 0, 0)
}

pub spec fn Weights.sum(self, cells: [u32]) -> Int { cells.sum(cell => @at(cell)) }

pub spec fn CellSet.weight(self, weights: Weights) -> Int {
  opaque
  @weight_below(weights, 1 << 32)
}

spec fn CellSet.weight_below(self, weights: Weights, end: Int) -> Int {
  if end <= 0 { 0 } else { @weight_below(weights, end - 1) + @share(weights, end - 1) }
}

pub spec fn CellSet.share(self, weights: Weights, cell: Int) -> Int {
  if @holds(cell) { weights.at(cell) } else { 0 }
}

// The words that are stale or past the end are empty.
spec fn CellSet.word_at(self, at: Int) -> u64 {
  if 0 <= at < @words.size and @wiped_in[at / words_per_block] == @epoch { @words[at] } else { 0 }
}

pub fn CellSet.new() -> CellSet {
  claim every cell: u32 { not result.holds(cell) }
  claim every weights: Weights { result.weight(weights) == 0 }

  CellSet { full: FullWords.new() }
}

// This has to be called for a cell, or a later one, before it's added.
pub inline fn CellSet.make_room(edit self, cell: u32) {
  claim every other: u32 { @holds(other) == (old self).holds(other) }
  claim every weights: Weights { @weight(weights) == (old self).weight(weights) }

  if cell >> 6 >= @words.size { @grow(cell >> 6) }
}

pub fn CellSet.clear(edit self) {
  claim every cell: u32 { not @holds(cell) }
  claim every weights: Weights { @weight(weights) == 0 }

  @full.clear()
  @epoch += 1
  @current_words = 0
  @first_open = 0
}

pub inline fn CellSet.has(self, cell: u32) -> Bool {
  claim result == @holds(cell)

  is_bit_set(@word(cell >> 6), cell)
}

pub inline fn CellSet.prefetch(self, cell: u32) { @words.prefetch(cell >> 6) }

// Returns false if the cell was there already.
pub inline fn CellSet.add(edit self, cell: u32) -> Bool {
  claim result == not (old self).holds(cell)
  claim every other: u32 { @holds(other) == (other == cell or (old self).holds(other)) }

  claim every weights: Weights {
    @weight(weights) == (old self).weight(weights) + if result { weights.at(cell) } else { 0 }
  } by {
    one_share_changes(old self, weights, self, weights, cell)
  }

  at = cell >> 6
  if at >= @current_words { @catch_up(at / words_per_block) }

  before = @words[at]
  if is_bit_set(before, cell) { return false }

  bits = with_bit(before, cell)
  @words[at] = bits
  if bits == all_ones { @full.add(at) }
  true
}

// Returns the lowest number that isn't in the set. It may be one that there's no room for yet.
pub inline fn CellSet.first_absent(edit self) -> Size {
  claim not @holds(result) and every cell in 0..result { @holds(cell) }
  claim every cell: u32 { @holds(cell) == (old self).holds(cell) }
  claim every weights: Weights { @weight(weights) == (old self).weight(weights) }

  if @word(@first_open) == all_ones { @first_open = @full.first_open() }
  first_zero(@first_open, @word(@first_open))
}

inline fn CellSet.word(self, at: Size) -> u64 {
  claim result == @word_at(at)

  if at < @current_words { return @words[at] }

  if at < @words.size and @wiped_in[at / words_per_block] == @epoch { @words[at] } else { 0 }
}

fn CellSet.grow(edit self, last_word: Size) {
  require last_word < 1 << 26
  claim every at: Size { @word_at(at) == (old self).word_at(at) }

  blocks = last_word / words_per_block + 1
  @wiped_in.grow_to(blocks, @epoch)
  @words.grow_to(blocks * words_per_block, 0)
  @full.make_room(last_word)
}

// Wipes this block, and the first that may be stale, so that all of them are soon current.
fn CellSet.catch_up(edit self, block: Size) {
  claim @wiped_in.get(block) == @epoch
  claim every at: Size { @word_at(at) == (old self).word_at(at) }

  @wipe_if_stale(block)
  @wipe_if_stale(@current_words / words_per_block)
  @current_words += words_per_block
}

fn CellSet.wipe_if_stale(edit self, block: Size) {
  claim block < @wiped_in.size and @wiped_in == (old @wiped_in).with_item_at(block, @epoch)
  claim every at: Size { @word_at(at) == (old self).word_at(at) }

  if @wiped_in[block] == @epoch { return }
  @wiped_in[block] = @epoch
  @words.chunk(block, words_per_block).fill(0)
}

pub proof fn member_weighs_no_more(set: CellSet, weights: Weights, cell: u32) {
  require set.holds(cell)
  claim weights.at(cell) <= set.weight(weights)
}

pub proof fn subset_weighs_no_more(part: CellSet, whole: CellSet, weights: Weights) {
  require every cell: u32 {
    if part.holds(cell) { whole.holds(cell) }
  }

  claim part.weight(weights) <= whole.weight(weights)
}

pub proof fn one_share_changes(
  before: CellSet,
  old_weights: Weights,
  set: CellSet,
  weights: Weights,
  cell: u32,
) {
  spec change = set.share(weights, cell) - before.share(old_weights, cell)

  require every other: u32 {
    other == cell or set.share(weights, other) == before.share(old_weights, other)
  }

  claim set.weight(weights) == before.weight(old_weights) + change
}
