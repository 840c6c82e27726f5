import ./samples { area }

fn blank(size: Size) -> List<u8> { List.filled(size, u8(0xff)) }

fn sample() -> Cartridge {
  Cartridge.new(blank(512), 256, [area(300, 512, 0), area(16, 256)])
}

test "the header, worked by hand" {
  image = Cartridge.new(blank(512), 256, [area(16, 0x1f0, 0xea)]).encode()
  expect image[..15] == ['C', 'A', 'R', 'T', 1, 0, 1, 0, 0, 2, 0, 1, 0, 0, 0]
  expect image[15..24] == [16, 0, 0, 0, 0xf0, 1, 0, 0, 0xea]
  expect image.le32(24) == crc.crc32(0, image[..24])
  expect image[28..] == blank(512)
}

test "an image reads back, with its areas in order" {
  cartridge = decode(sample().encode())
  expect cartridge == sample()
  expect cartridge.areas == [area(16, 256), area(300, 512, 0)]
}

test "a change to any bit of the header is noticed" {
  image = sample().encode()
  for bit in 0..(image.size - 512) * 8 {
    var damaged = copy image
    damaged[bit / 8] ^= u8(1) << (bit % 8)
    expect decode(damaged) fails _
  }
}

test "an image that's cut short or too long is refused" {
  image = sample().encode()
  for size in 0..image.size { expect decode(image[..size]) fails _ }
  expect decode(image + [0]) fails :wrong_size
}

test "a header whose areas are out of order is refused, even with the right checksum" {
  image = sample().encode()
  var swapped = concat([image[..15], image[24..33], image[15..24]])
  swapped.put_le32(crc.crc32(0, swapped))
  expect decode(swapped + image[37..]) fails :damaged_header
}

test "impossible layouts are refused" {
  expect Cartridge.new(blank(768), each(0, 128, 384, 1 << 17), []) fails :bad_bank_size
  expect Cartridge.new(blank(300), 256, []) fails :partial_bank
  expect Cartridge.new(blank(each(0, 257 * 256)), 256, []) fails :bad_bank_count
  expect Cartridge.new(blank(256), 256, [area(9, 9)]) fails :empty_area(_)
  expect Cartridge.new(blank(256), 256, [area(9, 257)]) fails :area_outside(_)
  expect Cartridge.new(blank(256), 256, [area(19, 30), area(9, 20)]) fails :areas_overlap(_, _)
}
