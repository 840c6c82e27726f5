fn sample(site: Site?) -> Tag {
  Tag {
    owner: "ab",
    version: 0x102,
    number: 3,
    count: 4,
    filler: 0xff,
    length: 2,
    body_crc: 9,
    site,
  }
}

const hook_site = Site { start: 0x030201, written_crc: 7, link: Link { size: 0x105, rank: 0x908 } }

fn any_kind() -> Tag {
  sample(each(none, some(Site { start: 0x030201, written_crc: 7 }), some(hook_site)))
}

fn with_body(tag: Tag, address: Address) -> List<u8> {
  tag.encode(address) + List.filled(tag.length, u8(0))
}

test "a piece's tag, worked by hand" {
  bytes = sample(none).encode(0x1234)
  expect bytes[..6] == ['T', 'A', 'G', 'P', 0xff, 2]
  expect bytes[6..20] == [2, 1, 3, 0, 4, 0, 2, 0, 9, 0, 0, 0, 'a', 'b']
  expect bytes.size == 24 and bytes.le32(20) == crc.crc32(0x1234, bytes[..20])
}

test "an edit's tag, worked by hand" {
  bytes = sample(Site { start: 0x030201, written_crc: 7 }).encode(0)
  expect bytes[3] == 'E' and bytes[18..28] == [1, 2, 3, 0, 7, 0, 0, 0, 'a', 'b']
  expect bytes.size == 32
}

test "a hook's tag, worked by hand" {
  bytes = sample(hook_site).encode(0)
  expect bytes[3] == 'H' and bytes[18..34] == [1, 2, 3, 0, 7, 0, 0, 0, 5, 1, 8, 9, 0, 0, 'a', 'b']
  expect bytes.size + seal_size == 40 + "ab".size
}

test "a tag reads back at its own address, and at no other" (
  tag: Tag,
  address: Address,
  other: Address,
) {
  bytes = with_body(tag, address)
  expect bytes.size == tag.size() + tag.length
  expect decode(bytes, address) == if tag.length > 0 { some(tag) } else { none }
  if other != address { expect decode(bytes, other) is none }
}

test "a change to any bit of a tag is noticed" {
  tag = any_kind()
  for bit in 0..tag.size() * 8 {
    var bytes = with_body(tag, 77) + List.filled(1 << 16, u8(0))
    bytes[bit / 8] ^= u8(1) << (bit % 8)
    expect decode(bytes, 77) is none
  }
}

test "a tag with no room for its body isn't one" {
  bytes = with_body(any_kind(), 77)
  for size in 0..bytes.size { expect decode(bytes[..size], 77) is none }
}

test "names" {
  expect is_name("ann/double-jump_v2.0") and is_name("x".repeat(255))
  expect not is_name(each("", "a b", "é", "-x", "a\n"))
  expect not is_name("x".repeat(256))
}
