test "codes, worked by hand" {
  var writer = Writer.new(0, 0)
  for number in [u32(0), 1, 2, 3] { writer.put_number(number, 0) }
  writer.put_signed(-1, 2)
  expect writer.bytes() == [0b1_010_011_0, 0b0100_110_0]
}

test "a writer keeps just the used bits of its first byte" {
  var writer = Writer.new(0xff, 3)
  writer.put(0b01, 2)
  expect writer.bytes() == [0b111_01_000]
}

test "numbers read back" (used: u8, number: u32, signed: Signed, order: Order) {
  var writer = Writer.new(0xff, used % 8)
  writer.put_number(number, order)
  middle = writer.position
  writer.put_signed(signed, order)
  expect writer.position - middle == signed_size(signed, order)

  var reader = Reader.new(writer.bytes())
  _ = reader.get(used % 8)
  expect reader.get_number(order) == number
  expect reader.get_signed(order) == signed
  expect reader.position == writer.position
}

test "the smallest and largest numbers read back at every order" {
  order = each(0..=32)
  number = each(u32(0), u32.max_value())
  var writer = Writer.new(0, 0)
  writer.put_number(number, order)
  var reader = Reader.new(writer.bytes())
  expect reader.get_number(order) == number
}

fn first_number(bytes: [u8]) -> u32 {
  var reader = Reader.new(bytes)
  reader.get_number(0)
}

test "a code that's cut short or too large is refused" {
  expect first_number([0]) fails :truncated
  expect first_number([1]) fails :truncated
  expect first_number([0, 0, 0, 0, 0x40, 0, 0, 0, 0]) fails :impossible_value
  expect first_number([0, 0, 0, 0, 0x80, 0, 0, 0, 0x80]) fails :impossible_value
}
