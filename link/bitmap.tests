const window = 200

type Bit = Int where 0 <= it < window
type Step = add(Bit) | slide(Bit) | merge(List<Bit>)

// Follows the format one bit at a time.
fn plain_bytes(bits: [Int]) -> List<u8> {
  var bytes = List<u8>()
  for bit in bits {
    bytes.grow_to(bit / 8 + 1, 0)
    bytes[bit / 8] |= u8(1) << (bit % 8)
  }

  bytes
}

test "an acknowledgment's bytes, worked by hand" {
  var bitmap = Bitmap(window), bytes: List<u8> = [9]
  bitmap.write(edit bytes)
  expect bytes.is_empty() and width(bytes) == 0

  for bit in [1, 2, 65] { bitmap.add(bit) }
  bitmap.write(edit bytes)
  expect bytes == [0b110, 0, 0, 0, 0, 0, 0, 0, 0b10] and width(bytes) == 66
}

test "it agrees with a plain list of bits" (steps: List<Step>) {
  var bitmap = Bitmap(window), model = List<Int>(), bytes = List<u8>()
  for step in steps {
    match step {
      :add(bit) => {
        bitmap.add(bit)
        model.push_unique(bit)
      }
      :slide(count) => {
        bitmap.slide(count)
        model = model.filter(bit => bit >= count).map(bit => bit - count)
      }
      :merge(bits) => {
        expected = List
          .filled_by(window, bit => bit)
          .filter(bit => { bits.any(other => other == bit) and not model.has(bit) })

        var added: List<Size> = [0]
        bitmap.merge(plain_bytes(bits.map(bit => Int(bit))), edit added)
        expect added.map(bit => Int(bit)) == expected
        model.extend(expected)
      }
    }

    for bit in 0..window { expect bitmap.has(bit) == model.has(bit) }
    bitmap.write(edit bytes)
    expect bytes == plain_bytes(model) and width(bytes) == (model.max() else -1) + 1
  }
}
