// Finds the minutes of the day in which a loop is full.
import ./bit_sets
import ./clock { Minutes, day }
import ./spans
import ./track { Length, Track }

const word_bits = 32
const words = day / word_bits

// A bit for each minute in which a loop has a train, and one for each in which it has two. Word w
// begins at minute 32w but has 64 bits, so that most visits fit in one.
pub type Crowd { once: [u64; words] = [0; words], twice: [u64; words] = [0; words] }

// Each minute has a bit in its own word, and another in the word before.
spec fn has_own_bit(bits: [u64; words], minute: Minutes) -> Bool {
  has_bit(bits[minute / word_bits], minute % word_bits)
}

spec fn has_spilled_bit(bits: [u64; words], minute: Minutes) -> Bool {
  has_bit(bits[word_before(minute / word_bits)], minute % word_bits + word_bits)
}

inline fn word_before(word: Int) -> Int {
  if word == 0 { words - 1 } else { word - 1 }
}

pub spec fn Crowd.is_used(self, minute: Minutes) -> Bool {
  opaque

  has_own_bit(@once, minute) or has_spilled_bit(@once, minute)
}

pub spec fn Crowd.is_full(self, minute: Minutes) -> Bool {
  opaque

  has_own_bit(@twice, minute)
    or has_spilled_bit(@twice, minute)
    or (has_own_bit(@once, minute) and has_spilled_bit(@once, minute))
}

pub inline fn Crowd.new() -> Crowd {
  claim every minute in 0..day { not result.is_used(minute) and not result.is_full(minute) }

  Crowd {}
}

// Whether this is the crowd as it was before, with one more train for these minutes.
pub spec fn Crowd.has_gained(self, before: Crowd, start: Int, length: Int) -> Bool {
  every minute in 0..day {
    @has_gained_at(before, minute, (minute - start).floor_mod(day) < length)
  }
}

spec fn Crowd.has_gained_at(self, before: Crowd, minute: Minutes, is_there: Bool) -> Bool {
  @is_used(minute) == (before.is_used(minute) or is_there)
    and @is_full(minute) == (before.is_full(minute) or (before.is_used(minute) and is_there))
}

pub inline fn Crowd.add(edit self, start: Minutes, length: Length) {
  claim @has_gained(old self, start, length)

  var word = start / word_bits, left: Int = length
  while left > word_bits {
    invariant word * word_bits + start % word_bits == (start + length - left) % day
    invariant @has_gained(old self, start, length - left)

    @add_in_word(word, start % word_bits, word_bits)
    word = (word + 1) % words
    left -= word_bits
  }

  @add_in_word(word, start % word_bits, left)
}

inline fn Crowd.add_in_word(edit self, word: Int, first: Int, count: Int) {
  proved require 0 <= word < words, 0 <= first < word_bits, 0 <= count <= word_bits
  claim @has_gained(old self, word * word_bits + first, count)

  bits = bit_sets.range(first, count)
  @twice[word] |= @once[word] & bits
  @once[word] |= bits
}

// No minute before or after the day is full, so that a span ends at midnight.
spec fn Crowd.is_full_today(self, minute: Int) -> Bool { 0 <= minute < day and @is_full(minute) }

spec fn Crowd.changes_at(self, minute: Int) -> Bool {
  @is_full_today(minute) != @is_full_today(minute - 1)
}

pub inline fn Crowd.book_full_spans(self, edit booked: Track) {
  claim every minute in 0..day {
    spans.is_taken(booked, 0, minute) == (spans.is_taken(old booked, 0, minute) or @is_full(minute))
  }

  var changes = @changes()
  spec var next = 0
  while changes.busy != 0 {
    invariant 0 <= next and not @is_full_today(next - 1)
    invariant every minute in 0..day + word_bits {
      changes.has(minute) == (next <= minute and @changes_at(minute))
    }

    invariant every minute in 0..day {
      spans.is_taken(booked, 0, minute)
        == (spans.is_taken(old booked, 0, minute) or (minute < next and @is_full(minute)))
    }

    start = changes.take_first()
    proof stays_as_it_was(self, next, start)
    end = changes.take_first()
    proof stays_as_it_was(self, start + 1, end)
    spans.book(edit booked, start, end - start)
    spec next = end + 1
  }

  proof stays_as_it_was(self, next, day)
}

proof fn stays_as_it_was(crowd: Crowd, from: Int, until: Int) {
  require every minute in from..until { not crowd.changes_at(minute) }
  decreases until - from
  claim every minute in from..until { crowd.is_full_today(minute) == crowd.is_full_today(from - 1) }

  if from < until { stays_as_it_was(crowd, from, until - 1) }
}

// A bit for each minute in which the loop becomes full or stops being so, and one for each word
// that has any. An extra word ends a span at midnight.
type Changes { minutes: [u32; words + 1], busy: u64 }
  claim every word in 0..64 {
    has_bit(@busy, word) == (word <= words and @minutes[word] != 0)
  }

spec fn Changes.has(self, minute: Int) -> Bool {
  0 <= minute < day + word_bits and has_bit(@minutes[minute / word_bits], minute % word_bits)
}

inline fn Crowd.changes(self) -> Changes {
  claim every minute in 0..day + word_bits { result.has(minute) == @changes_at(minute) }

  var minutes = [u32(0); words + 1], busy: u64 = 0, was_full: u64 = 0
  for word in 0..words + 1 {
    invariant was_full == Int(@is_full_today(word * word_bits - 1))
    invariant every minute in 0..word * word_bits {
      has_bit(minutes[minute / word_bits], minute % word_bits) == @changes_at(minute)
    }

    full = if word < words { @full_minutes(word) } else { 0 }
    minutes[word] = edges(full, was_full)
    busy = bit_sets.with_bit_if(busy, word, minutes[word] != 0)
    was_full = full >> (word_bits - 1)
  }

  Changes { minutes, busy }
}

// Marks each bit that differs from the one before it.
inline fn edges(bits: u64, before: u64) -> u32 {
  proved require before <= 1
  claim has_bit(result, 0) == (has_bit(bits, 0) != (before == 1))
  claim every k in 1..word_bits {
    has_bit(result, k) == (has_bit(bits, k) != has_bit(bits, k - 1))
  }

  u32((bits ^ ((bits << 1) | before)) & 0xffff_ffff)
}

inline fn Crowd.full_minutes(self, word: Int) -> u64 {
  proved require 0 <= word < words
  claim result <= 0xffff_ffff
  claim every k in 0..word_bits { has_bit(result, k) == @is_full(word * word_bits + k) }

  before = word_before(word)
  spilled = (@twice[before] >> word_bits) | ((@once[before] >> word_bits) & @once[word])
  (@twice[word] | spilled) & 0xffff_ffff
}

inline fn Changes.take_first(edit self) -> Int {
  claim (old self).has(result)
  claim every minute in 0..result { not (old self).has(minute) }
  claim every minute in 0..day + word_bits {
    @has(minute) == ((old self).has(minute) and minute != result)
  }

  word = bit_sets.lowest(@busy)
  bit = bit_sets.take_lowest(edit @minutes[word])
  @busy = bit_sets.without_lowest_if(@busy, @minutes[word] == 0)
  word * word_bits + bit
}
