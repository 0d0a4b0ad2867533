// A bitmap of cell numbers, none of whose operations takes longer as the heap grows. That's
// what lets a cycle start without clearing its marks, and end without a sweep.
//
// It takes one bit for each cell, so that it mostly stays in the processor's cache. Clearing
// only starts a new epoch, and the words are wiped later, a block at a time.

const words_per_block = 8
const all_ones: u64 = 0xffff_ffff_ffff_ffff

// Five levels above the words are enough for every u32.
const level_count = 5

// The bits only count if they were written in the set's current epoch.
type Summary { bits: u64 = 0, epoch: Int = 0 }

pub type CellSet {
  words: List<u64> = [],
  // This many of the first words are known to be current, so most calls needn't look at an epoch.
  current_words: Size = 0,
  // Every word before this one is full.
  first_open: Size = 0,
  epoch: Int = 0,
  // For each block, the epoch in which it was last wiped.
  wiped_in: List<Int> = [],
  // Each level has a bit for each full word of the one below. The lowest is about `words`.
  levels: [List<Summary>; level_count],
} where current_words <= words.size and words.size == wiped_in.size * words_per_block

pub fn CellSet.new() -> CellSet { CellSet { levels: [List<Summary>(); level_count] } }

// This has to be called for a cell, or a later one, before it's added.
pub inline fn CellSet.make_room(edit self, cell: u32) {
  if cell >> 6 >= @words.size { @grow(cell >> 6) }
}

pub fn CellSet.clear(edit self) {
  @epoch += 1
  @current_words = 0
  @first_open = 0
}

pub inline fn CellSet.has(self, cell: u32) -> Bool { (@word(cell >> 6) & bit(cell)) != 0 }

pub inline fn CellSet.prefetch(self, cell: u32) { @words.prefetch(cell >> 6) }

// Returns false if the cell was there already.
pub inline fn CellSet.add(edit self, cell: u32) -> Bool {
  at = cell >> 6
  if at >= @current_words { @catch_up(at / words_per_block) }

  before = @words[at]
  if (before & bit(cell)) != 0 { return false }

  bits = before | bit(cell)
  @words[at] = bits
  if bits == all_ones { @note_full_word(at) }
  true
}

// Returns the lowest number that isn't in the set. It may be one that there's no room for yet.
pub inline fn CellSet.first_absent(edit self) -> Size {
  if @word(@first_open) == all_ones { @find_open_word() }
  first_zero(@first_open, @word(@first_open))
}

// The words past the end are empty.
inline fn CellSet.word(self, at: Size) -> u64 {
  if at < @current_words { return @words[at] }

  if at < @words.size and @wiped_in[at / words_per_block] == @epoch { @words[at] } else { 0 }
}

fn CellSet.grow(edit self, last_word: Size) {
  blocks = last_word / words_per_block + 1
  @wiped_in.grow_to(blocks, @epoch)
  @words.grow_to(blocks * words_per_block, 0)

  // A level gets its last word when that's first written, so a small set allocates none.
  for level in 0..level_count {
    @levels[level].grow_to(last_word >> (6 * level + 6), Summary {})
  }
}

// Wipes this block, and the first that may be stale, so that all of them are soon current.
fn CellSet.catch_up(edit self, block: Size) {
  @wipe_if_stale(block)
  @wipe_if_stale(@current_words / words_per_block)
  @current_words += words_per_block
}

fn CellSet.wipe_if_stale(edit self, block: Size) {
  if @wiped_in[block] == @epoch { return }
  @wiped_in[block] = @epoch
  @words.chunk(block, words_per_block).fill(0)
}

fn CellSet.note_full_word(edit self, word: Size) {
  var below: Size = word
  for level in 0..level_count {
    bits = @summary(level, below >> 6) | bit(below)
    @levels[level].grow_to((below >> 6) + 1, Summary {})
    @levels[level][below >> 6] = Summary { bits, epoch: @epoch }
    if bits != all_ones { return }
    below >>= 6
  }
}

fn CellSet.find_open_word(edit self) {
  var at: Size = 0
  for level in reverse 0..level_count { at = first_zero(at, @summary(level, at)) }
  @first_open = at
}

fn CellSet.summary(self, level: Int, at: Size) -> u64 {
  if @levels[level].get(at) is some(found) and found.epoch == @epoch { found.bits } else { 0 }
}

fn first_zero(at: Size, bits: u64) -> Size { at * 64 + (~bits).trailing_zeros() }

fn bit(position: Size) -> u64 { u64(1) << (position & 63) }
