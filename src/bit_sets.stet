// Sets of small numbers, with a bit for each.

pub inline fn range(first: Int, count: Int) -> u64 {
  proved require 0 <= first < 32, 0 <= count <= 32
  claim every k in 0..64 { has_bit(result, k) == (first <= k < first + count) } by bits

  ((u64(1) << count) - 1) << first
}

pub inline fn with_bit_if(set: u64, at: Int, is_in: Bool) -> u64 {
  proved require 0 <= at < 64
  claim every k in 0..64 {
    has_bit(result, k) == (has_bit(set, k) or (is_in and k == at))
  }

  set | (u64(Int(is_in)) << at)
}

pub inline fn take_lowest(edit set: u32) -> Int {
  claim has_bit(old set, result) and result < 32
  claim every k in 0..64 { k >= result or not has_bit(old set, k) }
  claim every k in 0..64 { has_bit(set, k) == (has_bit(old set, k) and k != result) }

  first = set.trailing_zeros()
  set &= set - 1
  first
}

pub inline fn lowest(set: u64) -> Int {
  claim set == 0 or has_bit(set, result)
  claim every k in 0..64 { k >= result or not has_bit(set, k) }

  set.trailing_zeros()
}

pub inline fn without_lowest_if(set: u64, is_gone: Bool) -> u64 {
  claim every k in 0..64 {
    has_bit(result, k) == (has_bit(set, k) and not (is_gone and k == lowest(set)))
  }

  set & (set - u64(Int(is_gone)))
}

// A larger set takes several words.
pub spec fn has(set: [u64], number: Int) -> Bool {
  opaque

  0 <= number < 64 * set.size and has_bit(set[number / 64], number % 64)
}

pub inline fn include(edit set: [u64], number: Size) {
  claim every other: Int { has(set, other) == (has(old set, other) or other == number) }

  set[number / 64] = with_bit_if(set[number / 64], number % 64, true)
}

// One of several such sets that lie end to end.
pub spec fn nth(sets: [u64], words: Size, index: Int) -> [u64] {
  opaque

  if index >= 0 and (index + 1) * words <= sets.size {
    sets[index * words..(index + 1) * words]
  } else {
    []
  }
}

pub proof fn members_decide(one: [u64], other: [u64]) {
  require one.size == other.size, one.size <= 1 << 56
  claim (one == other) == every number: Int { has(one, number) == has(other, number) }

  if every number: Int { has(one, number) == has(other, number) } {
    prove every word in 0..one.size { one[word] == other[word] } by {
      // Each bit of a word stands for one number.
      prove every k in 0..64 { has_bit(one[word], k) == has_bit(other[word], k) } by {
        prove has(one, 64 * word + k) == has(other, 64 * word + k)
      }

      words_differ_in_a_bit(one[word], other[word])
    }
  }
}

proof fn words_differ_in_a_bit(one: u64, other: u64) {
  spec first = (one ^ other).trailing_zeros()
  claim one == other or has_bit(one, first) != has_bit(other, first)
}
