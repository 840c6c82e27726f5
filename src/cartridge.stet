// The cartridge image: a header, and then the game. Numbers are little-endian.
//
//   4 bytes  "CART"
//   1 byte   the format's version, which is 1
//   4 bytes  the size of a bank
//   2 bytes  how many banks the game has
//   4 bytes  how many filler areas it has
//   9 bytes  for each area, in order: its start (4), its end (4) and its filler byte (1)
//   4 bytes  the CRC-32 of all the above
//
// The header has no addresses, so no add-on can reach it.
import crc
import cursor
import ./span { Address, Span }

const magic = "CART"
const format_version = 1

// The console picks a bank with an 8-bit register, and a byte in it with a 16-bit offset.
pub const max_banks = 256
pub const min_bank_size = 256
pub const max_bank_size = 1 << 16

// The sizes in the table above: of the five fields before the areas, of an area's three, and of the
// checksum.
const fixed_size = 4 + 1 + 4 + 2 + 4
const area_size = 4 + 4 + 1
const checksum_size = 4

// Where the header lists the area at position `i`. The checksum comes in place of one more.
spec fn area_at(i: Int) -> Int { fixed_size + area_size * i }

// This is the largest game, with an area for each of its bytes.
pub const max_image_size =
  fixed_size + area_size * span.max_game_size + checksum_size + span.max_game_size

pub type BankSize = Int where min_bank_size <= it <= max_bank_size
pub type BankCount = Int where 1 <= it <= max_banks

// A stretch that the game doesn't use, and the byte that it was padded with.
pub data Area { span: Span, filler: u8 }

pub spec fn Area.is_within(self, outer: Area) -> Bool {
  @span.is_within(outer.span) and @filler == outer.filler
}

// Whether the game has nothing but the filler byte there.
pub spec fn Area.is_blank_in(self, game: [u8]) -> Bool {
  @span.end <= game.size and every at in @span.start..@span.end { game[at] == @filler }
}

// Whether no two of them share a byte.
pub spec fn are_apart(areas: [Area]) -> Bool {
  every i in 0..areas.size {
    every j in 0..i { areas[i].span.is_apart_from(areas[j].span) }
  }
}

// Whether each ends before the next begins.
pub spec fn are_in_order(areas: [Area]) -> Bool {
  every i in 0..areas.size {
    every j in 0..i { areas[j].span.end <= areas[i].span.start }
  }
}

// Whether a game of this size could have just these areas. They may be in any order.
pub spec fn are_valid_areas(areas: [Area], game_size: Int) -> Bool {
  are_apart(areas) and every area in areas { area.span.start < area.span.end <= game_size }
}

pub type Cartridge {
  pub readonly bank_size: BankSize,
  pub readonly areas: List<Area>,
  pub readonly game: List<u8>,
}
  claim is_valid_layout(@game.size, @bank_size, @areas)

// Whether the game is whole banks, and the areas are inside it, in order and apart.
spec fn is_valid_layout(game_size: Int, bank_size: BankSize, areas: [Area]) -> Bool {
  bank_size.is_power_of_two()
    and game_size % bank_size == 0
    and 1 <= game_size / bank_size <= max_banks
    and (every area in areas { area.span.start < area.span.end <= game_size })
    and are_in_order(areas)
}

pub type Invalid =
  | not_an_image
  | unknown_version(u8)
  | damaged_header
  | wrong_size
  | bad_bank_size
  | partial_bank
  | bad_bank_count
  | empty_area(Span)
  | area_outside(Span)
  | areas_overlap(Span, Span)

pub Invalid is Shown {
  fn text(self) -> Text {
    match self {
      :not_an_image => "this isn't a cartridge image"
      :unknown_version(version) => "the image has format {version}, and this tool only knows 1"
      :damaged_header => "the image's header is damaged"
      :wrong_size => "the image isn't the size that its header gives"
      :bad_bank_size => "a bank's size has to be a power of two from 256 to 65536"
      :partial_bank => "the game's size isn't a whole number of banks"
      :bad_bank_count => "a game has to have from 1 to 256 banks"
      :empty_area(area) => "the filler area {area} is empty"
      :area_outside(area) => "the filler area {area} goes past the end of the game"
      :areas_overlap(first, second) => "the filler areas {first} and {second} overlap"
    }
  }
}

pub fn Cartridge.new(take game: List<u8>, bank_size: Int, take areas: List<Area>) -> Cartridge {
  claim if succeeds {
    result.game == old game
      and result.bank_size == bank_size
      and is_permutation(result.areas, old areas)
  }

  claim if succeeds and (old areas).is_sorted_by(area => area.span.start) {
    result.areas == old areas
  }

  claim if BankSize.of(bank_size) is some(size)
      and is_valid_layout((old game).size, size, old areas) {
    succeeds
  }

  claim if BankSize.of(bank_size) is some(size) and is_valid_layout((old game).size, size, []) {
    succeeds == are_valid_areas(old areas, (old game).size)
  }

  size = BankSize.of(bank_size) else fail Invalid.bad_bank_size
  if not size.is_power_of_two() { fail Invalid.bad_bank_size }
  if game.size % size != 0 { fail Invalid.partial_bank }
  if BankCount.of(game.size / size) is none { fail Invalid.bad_bank_count }

  areas.sort_by_int(area => area.span.start)
  for i, area in areas {
    if area.span.size() == 0 { fail Invalid.empty_area(area.span) }
    if area.span.end > game.size { fail Invalid.area_outside(area.span) }
    if i > 0 and areas[i - 1].span.end > area.span.start {
      fail Invalid.areas_overlap(areas[i - 1].span, area.span)
    }
  }

  Cartridge { bank_size: size, areas, game }
}

// The order in which the areas are given has no bearing on the cartridge.
pub proof fn is_made_in_any_order(made: Cartridge, areas: List<Area>) {
  claim if is_permutation(areas, made.areas) {
    Cartridge.new(made.game, made.bank_size, areas) == made
  }

  if is_permutation(areas, made.areas) {
    if Cartridge.new(made.game, made.bank_size, areas) returns other {
      have_one_order(other.areas, made.areas)
    }
  }
}

proof fn have_one_order(a: [Area], b: [Area]) {
  require every i in 0..a.size {
    every j in 0..i { a[j].span.start < a[i].span.start }
  }

  require every i in 0..b.size {
    every j in 0..i { b[j].span.start < b[i].span.start }
  }

  require is_permutation(a, b)
  claim a == b
}

pub proof fn are_valid_together(areas: [Area], other: Cartridge) {
  require are_valid_areas(areas, other.game.size)
  require every first in areas {
    every second in other.areas { first.span.is_apart_from(second.span) }
  }

  claim are_valid_areas(areas + other.areas, other.game.size)
}

pub spec fn Cartridge.declares(self, part: Span) -> Bool {
  any area in @areas { part.is_within(area.span) }
}

// Whether an add-on may take this space: it's declared as filler, it holds nothing else, and it's
// all in one bank.
pub spec fn Cartridge.may_take(self, place: Area) -> Bool {
  (any area in @areas { place.is_within(area) })
    and place.is_blank_in(@game)
    and place.span.is_in_one_bank(@bank_size)
}

pub spec fn Cartridge.has_layout_of(self, other: Cartridge) -> Bool {
  @bank_size == other.bank_size and @areas == other.areas and @game.size == other.game.size
}

pub fn Cartridge.bank_count(self) -> Int { @game.size / @bank_size }

// Where the bank that holds this address ends.
pub fn Cartridge.bank_end(self, address: Address) -> Int { (address / @bank_size + 1) * @bank_size }

// Whether an edit may be there: inside the game, and clear of the filler areas.
pub spec fn Cartridge.may_edit(self, start: Int, end: Int) -> Bool {
  end <= @game.size and every area in @areas { end <= area.span.start or area.span.end <= start }
}

pub fn Cartridge.is_editable(self, start: Int, end: Int) -> Bool {
  claim result == @may_edit(start, end)

  next = @areas.partition_point(area => area.span.end <= start)
  end <= @game.size and (next == @areas.size or end <= @areas[next].span.start)
}

// The areas that share a byte with this part of the game.
pub fn Cartridge.areas_over(self, part: Span) -> [Area] {
  claim every area in result { @areas.has(area) and not area.span.is_apart_from(part) }
  claim every area in @areas { area.span.is_apart_from(part) or result.has(area) }

  rest = @areas[@areas.partition_point(area => area.span.end <= part.start)..]
  rest[..rest.partition_point(area => area.span.start < part.end)]
}

pub fn Cartridge.bytes_in(self, part: Span) -> [u8] { @game[part.start..part.end] }

pub fn Cartridge.fill(edit self, part: Span, byte: u8) { @game[part.start..part.end].fill(byte) }

pub fn Cartridge.write(edit self, at: Address, bytes: [u8]) {
  @game[at..at + bytes.size].copy_from(bytes)
}

// Whether the image's header has this area at position `i`.
spec fn Area.is_listed_in(self, image: [u8], i: Int) -> Bool {
  at = area_at(i)
  0 <= i
    and at + area_size <= image.size
    and image.load_le32(at) == @span.start
    and image.load_le32(at + 4) == @span.end
    and image[at + 8] == @filler
}

// Whether `image` is this cartridge, as the table above lays it out.
pub spec fn Cartridge.is_spelled_by(self, image: [u8]) -> Bool {
  checksum_at = area_at(@areas.size)
  image.size == checksum_at + checksum_size + @game.size
    and image.starts_with(magic)
    and image[4] == format_version
    and image.load_le32(5) == @bank_size
    and image.load_le16(9) == @game.size / @bank_size
    and image.load_le32(11) == @areas.size
    and (every i, area in @areas { area.is_listed_in(image, i) })
    and image.load_le32(checksum_at) == crc.crc32_of(0, image[..checksum_at])
    and image[checksum_at + checksum_size..] == @game
}

// An image reads back as it was written.
pub proof fn reads_back(saved: Cartridge) { claim decode(saved.encode()) == saved }

// Reading an image and saving it again gives the very same bytes.
pub proof fn saves_unchanged(image: [u8]) {
  claim if decode(image) returns loaded { loaded.encode() == image }

  if decode(image) returns loaded { has_one_spelling(loaded, loaded.encode(), image) }
}

proof fn has_one_spelling(saved: Cartridge, a: [u8], b: [u8]) {
  require saved.is_spelled_by(a), saved.is_spelled_by(b)
  claim a == b

  checksum_at = area_at(saved.areas.size)
  prove every at in fixed_size..checksum_at { a[at] == b[at] } by {
    i = (at - fixed_size) / area_size
    prove saved.areas[i].is_listed_in(a, i) and saved.areas[i].is_listed_in(b, i)
  }
}

// No area is empty, so there can't be more of them than the game has bytes.
proof fn areas_are_few(saved: Cartridge, count: Int) {
  require 0 < count <= saved.areas.size
  claim count <= saved.areas[count - 1].span.end

  if count > 1 { areas_are_few(saved, count - 1) }
}

pub fn Cartridge.encode(self) -> List<u8> {
  claim never panics
  claim @is_spelled_by(result)
  claim result.size <= max_image_size

  prove if @areas.size > 0 { @areas.size <= span.max_game_size } by {
    areas_are_few(self, @areas.size)
  }

  var image = copy magic.bytes
  image.push(format_version)
  image.put_le32(u32(@bank_size))
  image.put_le16(u16(@bank_count()))
  image.put_le32(u32(@areas.size))
  for i, area in @areas {
    invariant image.size == area_at(i)
    invariant every j in 0..i { @areas[j].is_listed_in(image, j) }

    image.put_le32(u32(area.span.start))
    image.put_le32(u32(area.span.end))
    image.push(area.filler)
  }

  image.put_le32(crc.crc32(0, image))
  image.extend(@game)
  image
}

// Accepts only what `encode` would write, so that saving an image never changes its header.
pub fn decode(image: [u8]) -> Cartridge fails Invalid {
  claim never panics
  claim if succeeds { result.is_spelled_by(image) }
  claim every saved: Cartridge {
    if saved.is_spelled_by(image) { succeeds and result == saved }
  }

  if not image.starts_with(magic) { fail :not_an_image }
  var input = cursor.new(image)
  header = read_header(image, edit input) catch cursor.Error(_) { fail Invalid.damaged_header }
  if input.remaining() != Int(header.bank_size) * header.bank_count { fail :wrong_size }
  if not header.areas.is_sorted_by(area => area.span.start) { fail :damaged_header }
  Cartridge.new(copy input.rest, header.bank_size, header.areas)
}

data Header { bank_size: u32, bank_count: u16, areas: List<Area> }

fn read_header(image: [u8], edit input: cursor.Cursor) -> Header {
  proved require input.rest == image and input.position() == 0
  claim if succeeds {
    checksum_at = area_at(result.areas.size)
    checksum_at + checksum_size <= image.size
      and input.rest == image[checksum_at + checksum_size..]
      and image[4] == format_version
      and image.load_le32(5) == result.bank_size
      and image.load_le16(9) == result.bank_count
      and image.load_le32(11) == result.areas.size
      and (every i, area in result.areas { area.is_listed_in(image, i) })
      and image.load_le32(checksum_at) == crc.crc32_of(0, image[..checksum_at])
  }

  claim every saved: Cartridge {
    if saved.is_spelled_by(image) { succeeds and result.areas == saved.areas }
  }

  _ = input.bytes(magic.size)
  version = input.u8()
  if version != format_version { fail Invalid.unknown_version(version) }

  var header = Header { bank_size: input.le32(), bank_count: input.le16(), areas: [] }
  for i in 0..input.le32() {
    invariant header.areas.size == i and input.position() == area_at(i) <= image.size
    invariant input.rest == image[area_at(i)..]
    invariant every j, area in header.areas { area.is_listed_in(image, j) }

    start = Address.of(input.le32()) else fail Invalid.damaged_header
    end = Address.of(input.le32()) else fail Invalid.damaged_header
    if end < start { fail Invalid.damaged_header }
    header.areas.push(Area { span: Span { start, end }, filler: input.u8() })
  }

  checksum = crc.crc32(0, image[..input.position()])
  if input.le32() != checksum { fail Invalid.damaged_header }
  header
}
