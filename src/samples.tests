// Small cartridges for tests.
import crc
import ./add_on
import ./cartridge { Area, Cartridge }
import ./patch
import ./span { Address, Span }
import ./tag { Tag }

pub fn span_of(start: Address, end: Address) -> Span { Span { start, end } }

pub fn area(start: Address, end: Address, filler: u8 = 0xff) -> Area {
  Area { span: span_of(start, end), filler }
}

// Four banks of 256 bytes. Outside the areas, each byte is its address modulo 64.
pub fn cartridge_with(take areas: List<Area>) -> Cartridge {
  var game = List.filled_by(1024, at => u8(at % 64))
  for each_area in areas {
    game[each_area.span.start..each_area.span.end].fill(each_area.filler)
  }

  Cartridge.new(game, 256, areas) catch e { panic("{e}") }
}

// Installs the add-on that has this text.
pub fn with_added(before: Cartridge, text: Str) -> Cartridge {
  patch.install(before, add_on.parse(text)).cartridge
}

// The only piece of the add-on "a", behind a tag of 23 bytes that's valid at `address`.
pub fn tagged(address: Address, body: [u8]) -> List<u8> {
  piece = Tag {
    owner: "a",
    version: 1,
    number: 0,
    count: 1,
    filler: 0xff,
    length: u16(body.size),
    body_crc: tag.checksum(body),
    site: none,
  }

  concat([piece.encode(address), body])
}

// Hooks the game by hand, with no checks. It's the owner's only part, and its tag goes at `at`. The
// copy comes 40 bytes and the owner's name later, and ends with the `then` bytes "TH".
pub fn add_hook(
  edit image: Cartridge,
  at: Address,
  owner: tag.Name,
  rank: u32,
  start: Address,
  bytes: [u8],
) {
  replaced = image.game[start..start + bytes.size]
  body = concat([crc.crc32(u32(start + bytes.size), replaced).le_bytes(), replaced, "TH"])
  link = tag.Link { size: u16(bytes.size), rank }
  marker = Tag {
    owner,
    version: 1,
    number: 0,
    count: 1,
    filler: 0xff,
    length: u16(body.size),
    body_crc: tag.checksum("TH"),
    site: tag.Site { start, written_crc: tag.checksum(bytes), link },
  }

  image.write(at, marker.encode(at) + body)
  image.write(start, bytes)
}

// The hooks at 8..12 are cat's, bob's and ann's, newest first. Their tags are at 256, 305 and 354,
// from the oldest, and each has its seal 39 bytes on and its copy 43 bytes on.
pub fn with_chain() -> Cartridge {
  var image = cartridge_with([area(256, 512)])
  add_hook(edit image, 256, "ann", 0, 8, "AAAA")
  add_hook(edit image, 305, "bob", 1, 8, "BBBB")
  add_hook(edit image, 354, "cat", 2, 8, "CCCC")
  image
}

// Where an accidental tag's checksum would be. Each `body_crc` was solved for, to make that spell
// "TAGE".
pub table Checksum     | name_size: Size | body_crc: u32 {
  at_first_free_byte   | 8               | 0x0935_93c3
  after_smallest_piece | 32              | 0x979c_aa2b
}

// The filler is the letter x, and has most of a tag at 100. Its name is all x's, which are free
// from 126 on. It only lacks its checksum, which is the four letters that begin an edit's tag.
pub fn with_nearly_a_tag(checksum: Checksum) -> Cartridge {
  nearly = Tag {
    owner: "x".repeat(checksum.name_size),
    version: 0,
    number: 0,
    count: 1,
    filler: 'x',
    length: 1,
    body_crc: checksum.body_crc,
    site: none,
  }

  var made = cartridge_with([area(100, 256, 'x')])
  made.write(100, nearly.encode(100).strip_suffix("TAGE") else panic("it has another checksum"))
  made
}

// What applying two binary diffs of `clean` gives, if they agree wherever both change a byte.
pub fn merged(clean: [u8], first: [u8], second: [u8]) -> List<u8> {
  List.filled_by(clean.size, at => if second[at] == clean[at] { first[at] } else { second[at] })
}
