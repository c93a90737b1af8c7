// A list of Bools that's packed 64 to a word, so that two can be compared quickly. lib/bitset is
// much the same, but proofs don't know what its counts give.

pub type BitList { words: List<u64> = [], pub readonly size: Size = 0 }
  claim @words.size == (@size + 63) / 64
  claim every index: Size { index < @size or not bit(@words, index) }

spec fn bit(words: [u64], index: Int) -> Bool {
  index >= 0 and words.get(index / 64) is some(word) and has_bit(word, index % 64)
}

// Whether there's an item at this index, and it's true.
pub spec fn BitList.has(self, index: Int) -> Bool { bit(@words, index) }

pub fn BitList.new() -> BitList {
  claim result.size == 0

  BitList {}
}

inline fn BitList.push(edit self, item: Bool) {
  claim @size == old @size + 1 and @has(old @size) == item
  claim every index in 0..old @size { @has(index) == (old self).has(index) }

  if @size % 64 == 0 { @words.push(0) }
  proof set_bit_if(@words[@size / 64], @size % 64, item)
  @words[@size / 64] |= if item { u64(1) <<% (@size % 64) } else { 0 }
  @size += 1
}

pub inline fn BitList.grow_by(edit self, count: Size, item: Bool) {
  claim @size == old @size + count
  claim every index in 0..@size {
    @has(index) == if index < old @size { (old self).has(index) } else { item }
  }

  if count == 1 { return @push(item) }  // This is the usual case, and is quicker.

  end = @size + count
  while @size < end {
    used = @size % 64
    added = min(end - @size, 64 - used)
    if used == 0 { @words.push(0) }
    @words[@size / 64] |= if item { (u64.max_value() >> (64 - added)) <<% used } else { 0 }
    @size += added
  }
}

pub fn BitList.both(self, other: BitList) -> BitList {
  require other.size == @size
  claim result.size == @size
  claim every index in 0..@size { result.has(index) == (@has(index) and other.has(index)) }

  BitList { words: List.filled_by(@words.size, at => @words[at] & other.words[at]), size: @size }
}

pub spec fn BitList.both_before(self, other: BitList, end: Int) -> Int {
  range_list(0, end).count(index => @has(index) and other.has(index))
}

// Returns at how many indexes both lists are true.
pub simd fn BitList.count_both(self, other: BitList) -> Int {
  require other.size == @size
  claim result == @both_before(other, @size)

  var count = 0
  for at, word in @words {
    invariant count == @both_before(other, 64 * at)

    proof count_word(self, other, at, 64)
    proof ones_are_bits(word & other.words[at])
    count += (word & other.words[at]).count_ones()
  }

  // The rest of the last word is empty.
  proof range_list_join(0, @size, 64 * @words.size)
  prove @both_before(other, 64 * @words.size) == @both_before(other, @size)
  count
}

// The first bits of a word add their ones to the count of the words before it.
proof fn count_word(a: BitList, b: BitList, at: Int, bits: Int) {
  require 0 <= at < a.words.size and a.size == b.size and 0 <= bits <= 64
  claim a.both_before(b, 64 * at + bits)
    == a.both_before(b, 64 * at) + ones(a.words[at] & b.words[at], bits)

  if bits > 0 { count_word(a, b, at, bits - 1) }
}

spec fn ones(word: u64, bits: Int) -> Int { range_list(0, bits).count(at => has_bit(word, at)) }

proof fn ones_are_bits(word: u64) { claim word.count_ones() == ones(word, 64) }
