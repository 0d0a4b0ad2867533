// Which words of a bitmap are full, as a tree that finds the first open one in five steps.

pub const all_ones: u64 = 0xffff_ffff_ffff_ffff

// Five levels above the words are enough for every u32.
const level_count = 5

// The bits only count if they were written in the current epoch.
type Summary { bits: u64 = 0, epoch: Int = 0 }

pub type FullWords { epoch: Int = 0, levels: [List<Summary>; level_count] }
  claim every level in 0..level_count { is_no_later(@levels[level], @epoch) }
  claim every level in 1..level_count { summarizes(@levels[level], @levels[level - 1], @epoch) }

pub spec fn FullWords.holds(self, word: Int) -> Bool {
  opaque
  is_set(@levels[0], @epoch, word)
}

spec fn is_no_later(level: [Summary], epoch: Int) -> Bool {
  every summary in level { summary.epoch <= epoch }
}

// Each level has a bit for each full word of the one below.
spec fn summarizes(above: [Summary], below: [Summary], epoch: Int) -> Bool {
  every at: Size {
    is_set(above, epoch, at) == (bits_at(below, epoch, at) == all_ones)
  }
}

spec fn is_set(level: [Summary], epoch: Int, position: Int) -> Bool {
  has_bit(bits_at(level, epoch, position / 64), position % 64)
}

spec fn bits_at(level: [Summary], epoch: Int, at: Int) -> u64 {
  if 0 <= at < level.size and level[at].epoch == epoch { level[at].bits } else { 0 }
}

pub fn FullWords.new() -> FullWords {
  claim every word: Size { not result.holds(word) }

  FullWords { levels: [List<Summary>(); level_count] }
}

pub fn FullWords.clear(edit self) {
  claim every word: Size { not @holds(word) }

  @epoch += 1
}

pub fn FullWords.make_room(edit self, last_word: Size) {
  claim every word: Size { @holds(word) == (old self).holds(word) }

  // A level gets its last word when that's first written, so a small set allocates none.
  for level in 0..level_count {
    invariant every each in 0..level_count { is_no_later(@levels[each], @epoch) }
    invariant every each in 0..level_count {
      every at: Size {
        bits_at(@levels[each], @epoch, at) == bits_at((old @levels)[each], @epoch, at)
      }
    }

    @levels[level].grow_to(last_word >> (6 * level + 6), Summary { epoch: @epoch })
  }
}

pub fn FullWords.add(edit self, word: Size) {
  claim every other: Size { @holds(other) == (other == word or (old self).holds(other)) }

  var below: Size = word
  for level in 0..level_count {
    invariant every other: Size {
      is_set(@levels[0], @epoch, other)
        == ((level > 0 and other == word) or is_set((old @levels)[0], @epoch, other))
    }

    // Only this level is out of date, and only by one bit.
    invariant every each in 1..level_count {
      each == level or summarizes(@levels[each], @levels[each - 1], @epoch)
    }

    // That bit is the one for the word below, which has just become full.
    invariant if 0 < level < level_count {
      every at: Size {
        (at == below or is_set(@levels[level], @epoch, at))
          == (bits_at(@levels[level - 1], @epoch, at) == all_ones)
      }
    }

    if not set_bit(edit @levels[level], @epoch, below) { return }
    below >>= 6
  }
}

pub fn FullWords.first_open(self) -> Size {
  claim every word in 0..result { @holds(word) }
  claim result >= 1 << 30 or not @holds(result)

  var at: Size = 0
  for level in reverse 0..level_count {
    invariant if level == level_count {
      at == 0
    } else {
      (every position in 0..at { is_set(@levels[level], @epoch, position) })
        and (at >= 1 << (6 * (level_count - level)) or not is_set(@levels[level], @epoch, at))
    }

    at = first_unset(@levels[level], @epoch, at)
  }

  at
}

// Returns true if the bit's word is now full.
inline fn set_bit(edit level: List<Summary>, epoch: Int, position: Size) -> Bool {
  claim if is_no_later(old level, epoch) { is_no_later(level, epoch) }
  claim every other: Size {
    is_set(level, epoch, other) == (other == position or is_set(old level, epoch, other))
  }

  claim every at: Size {
    (bits_at(level, epoch, at) == all_ones)
      == ((result and at == position / 64) or bits_at(old level, epoch, at) == all_ones)
  }

  bits = with_bit(current_bits(level, epoch, position >> 6), position)
  level.grow_to((position >> 6) + 1, Summary { epoch })
  level[position >> 6] = Summary { bits, epoch }
  bits == all_ones
}

// Goes on from a word that only has full ones before it.
inline fn first_unset(level: [Summary], epoch: Int, at: Size) -> Size {
  claim result >= at * 64
  claim if every before in 0..at { bits_at(level, epoch, before) == all_ones } {
    every position in 0..result { is_set(level, epoch, position) }
  }

  claim bits_at(level, epoch, at) == all_ones or not is_set(level, epoch, result)

  first_zero(at, current_bits(level, epoch, at))
}

fn current_bits(level: [Summary], epoch: Int, at: Size) -> u64 {
  claim result == bits_at(level, epoch, at)

  if level.get(at) is some(found) and found.epoch == epoch { found.bits } else { 0 }
}

// The position of the first zero in a bitmap's word number `at`, or else of the next word.
pub fn first_zero(at: Size, bits: u64) -> Size {
  claim at * 64 <= result <= at * 64 + 64
  claim every position in at * 64..result { has_bit(bits, position % 64) }
  claim bits == all_ones or (result / 64 == at and not has_bit(bits, result % 64))

  at * 64 + (~bits).trailing_zeros()
}

pub inline fn with_bit(bits: u64, position: Size) -> u64 {
  claim every k in 0..64 {
    has_bit(result, k) == (k == position % 64 or has_bit(bits, k))
  }

  claim if bits == all_ones { result == all_ones }

  bits | bit(position)
}

pub inline fn is_bit_set(bits: u64, position: Size) -> Bool {
  claim result == has_bit(bits, position % 64)

  (bits & bit(position)) != 0
}

fn bit(position: Size) -> u64 { u64(1) << (position & 63) }
