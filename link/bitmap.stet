// A bit for each frame in a window, counted from the window's start.
//
// In an acknowledgment, bit k is bit k % 8 of byte k / 8, and zero bytes at the end are left out.

must only panic explicitly

import ./settings { WindowSize }

pub type Bitmap { words: List<u64> } where words.size <= 512

pub fn Bitmap.new(window: WindowSize) -> Bitmap {
  claim result.capacity() >= window
  claim every bit in 0..result.capacity() { not result.has(bit) }

  Bitmap { words: List.filled(window.ceil_div(64), u64(0)) }
}

pub fn Bitmap.capacity(self) -> Size { 64 * @words.size }

pub fn Bitmap.has(self, bit: Int) -> Bool {
  0 <= bit < @capacity() and (@words[bit / 64] >> (bit % 64)) & 1 == 1
}

pub fn Bitmap.add(edit self, bit: Size) {
  require bit < @capacity()
  claim @capacity() == (old self).capacity()
  claim every other in 0..@capacity() { @has(other) == (other == bit or (old self).has(other)) }

  @words[bit / 64] |= u64(1) << (bit % 64)
}

// Moves the window's start forward, which drops the first `count` bits.
pub fn Bitmap.slide(edit self, count: Size) {
  claim @capacity() == (old self).capacity()
  claim every bit in 0..@capacity() { @has(bit) == (old self).has(bit + count) }

  for at in 0..@words.size {
    invariant every i in 0..at { @words[i] == (old self).slid_word(i, count) }

    @words[at] = @slid_word(at, count)
  }
}

// What a word will hold after a slide. The bits that come in past the end are clear.
fn Bitmap.slid_word(self, at: Size, count: Size) -> u64 {
  source = at + count / 64
  funnel(@words.get(source) else 0, @words.get(source + 1) else 0, count % 64)
}

fn funnel(low: u64, high: u64, shift: Size) -> u64 {
  require shift < 64
  claim every k in 0..64 {
    has_bit(result, k)
      == if k + shift < 64 { has_bit(low, k + shift) } else { has_bit(high, k + shift - 64) }
  } by bits

  if shift == 0 { low } else { (low >> shift) | (high <<% (64 - shift)) }
}

// Replaces what's in `out` with the bytes that go in an acknowledgment.
pub fn Bitmap.write(self, edit out: List<u8>) {
  claim every bit in 0..@capacity() { is_set(out, bit) == @has(bit) }
  claim 8 * out.size <= @capacity()

  out.clear()
  last = @words.find_last_where(word => word != 0) else return
  for at, word in @words[..=last] {
    invariant out.size == 8 * at
    invariant every bit in 0..64 * at { is_set(out, bit) == @has(bit) }

    out.put_le64(word)
  }

  out.truncate(8 * last + @words[last].bit_width().ceil_div(8))
}

// Adds the bits that are set in an acknowledgment's bytes. `added` is set to those that are new.
pub fn Bitmap.merge(edit self, bytes: [u8], edit added: List<Size>) {
  proved require width(bytes) <= @capacity()
  claim @capacity() == (old self).capacity()
  claim every bit in 0..@capacity() { @has(bit) == ((old self).has(bit) or is_set(bytes, bit)) }
  claim every bit in added { is_set(bytes, bit) and not (old self).has(bit) }
  claim if added.is_empty() { @words == old @words }

  added.clear()
  for at in 0..width(bytes).ceil_div(64) {
    invariant every bit in 0..64 * at { @has(bit) == ((old self).has(bit) or is_set(bytes, bit)) }
    invariant if added.is_empty() { @words == old @words }

    new_bits = bytes[8 * at..].load_le64_padded() & ~@words[at]
    prove every k in 0..64 {
      has_bit(new_bits, k) == (is_set(bytes, 64 * at + k) and not (old self).has(64 * at + k))
    }

    @words[at] |= new_bits
    list_bits(new_bits, 64 * at, edit added)
  }
}

// Appends the bits that are set in a word whose lowest bit is number `first`.
fn list_bits(word: u64, first: Size, edit bits: List<Size>) {
  require first < 1 << 15
  claim bits.size >= old bits.size and (bits.size == old bits.size) == (word == 0)
  claim every bit in bits { (old bits).has(bit) or has_bit(word, bit - first) }

  var rest = word
  while rest != 0 {
    invariant rest & ~word == 0
    decreases rest

    bits.push(first + rest.trailing_zeros())
    rest &= rest - 1
  }
}

// One more than the highest bit that's set in an acknowledgment's bytes, or 0 if none is.
pub fn width(bytes: [u8]) -> Int {
  claim 0 <= result <= 8 * bytes.size
  claim every bit in result..8 * bytes.size { not is_set(bytes, bit) }
  claim result == 0 or is_set(bytes, result - 1)

  last = bytes.find_last_where(byte => byte != 0) else return 0
  8 * last + u64(bytes[last]).bit_width()
}

pub spec fn is_set(bytes: [u8], bit: Int) -> Bool {
  0 <= bit < 8 * bytes.size and (bytes[bit / 8] >> (bit % 8)) & 1 == 1
}
