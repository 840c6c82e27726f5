// The tag that marks each allocation. Its body comes right after it. A piece's body is the piece,
// and an edit's body is the bytes of the game that it replaced. A hook's is a seal and then its
// copy. Numbers are little-endian.
//
//   3 bytes  "TAG"
//   1 byte   "P" for a piece, "E" for an edit, or "H" for a hook
//   1 byte   the filler byte that the tag and its body replaced
//   1 byte   the size of the owner's name
//   2 bytes  the owner's version
//   2 bytes  this tag's number, from 0
//   2 bytes  how many tags the owner has
//   2 bytes  the body's length
//   4 bytes  the body's CRC-32, or for a hook that of its `then` bytes
//   8 bytes  for an edit or a hook: its address (4), and the CRC-32 of the bytes that it wrote (4)
//   6 bytes  only for a hook: its length (2), and its rank in its chain (4)
//   …        the owner's name
//   4 bytes  the CRC-32 of all the above, started from the tag's own address
//
// Because of that last field, a copy of a tag isn't valid anywhere else. The body has a checksum of
// its own, so that its space stays taken even if somebody changes it.
//
// What a hook replaced changes whenever the next older hook does. So those bytes aren't checked by
// the tag, but by the seal, which is a CRC-32 that moves with them. No tag is ever rewritten.
// chains.stet has a picture.
import crc
import ./span { Address }

pub const magic = "TAG"
pub const max_name_size = 255

const fixed_size = 18
const site_size = 8
const link_size = 6
const checksum_size = 4
pub const seal_size = 4

// A tag with a name of one letter, and a body of one byte.
pub const min_allocation = fixed_size + 1 + checksum_size + 1

const name_chars = ascii_set_where(c => {
  c is 'a'..='z' | 'A'..='Z' | '0'..='9' | '-' | '_' | '.' | '/'
})

pub fn is_name(name: [u8]) -> Bool {
  1 <= name.size <= max_name_size and name[0] != '-' and name.skip(0, name_chars) == name.size
}

pub type Name = Text where is_name(it)

// A hook's length, and its place in its chain. A newer hook has a higher rank.
pub data Link { size: u16, rank: u32 }

// Where an edit or a hook is in the game. An edit has no link, and is as long as the tag's body.
pub data Site { start: Address, written_crc: u32, link: Link? = none }

// `name_at` is where the owner's name begins in the tag.
pub table Kind | letter: u8 | name_at: Size                      | noun: Str {
  piece        | 'P'        | fixed_size                         | "piece"
  plain_edit   | 'E'        | fixed_size + site_size             | "edit"
  hook         | 'H'        | fixed_size + site_size + link_size | "hook"
}

pub fn kind_for(site: Site?) -> Kind {
  if site is none { :piece } else if site?.link is none { :plain_edit } else { :hook }
}

pub data Tag {
  owner: Name,
  version: u16,
  number: u16,
  count: u16,
  filler: u8,
  length: u16,
  body_crc: u32,
  site: Site?,  // This is none for a piece.
}

// The size of a tag, without its body.
pub fn size_for(owner: Name, kind: Kind) -> Int { kind.name_at + owner.size + checksum_size }

pub fn Tag.kind(self) -> Kind { kind_for(@site) }

pub fn Tag.size(self) -> Int { size_for(@owner, @kind()) }

pub fn Tag.link(self) -> Link? { (try @site).link }

// How many bytes of the game an edit or a hook covers.
pub fn Tag.site_length(self) -> u16 { @link()?.size else @length }

// How many bytes of the body the tag's checksum leaves out: a hook's seal, and what it replaced.
pub fn slot_length_for(site: Site?) -> Int {
  if site?.link is some(link) { seal_size + link.size } else { 0 }
}

pub fn Tag.slot_length(self) -> Int { slot_length_for(@site) }

pub fn checksum(bytes: [u8]) -> u32 { crc.crc32(0, bytes) }

// Started from 0, four bytes of 0xff filler would be their own seal. No hook ends at 0.
pub fn seal(replaced: [u8], hook_end: Address) -> u32 { crc.crc32(u32(hook_end), replaced) }

// Whether the `size` bytes before `end` come behind their seal, for a hook that ends at `hook_end`.
pub spec fn is_sealed(bytes: [u8], end: Int, size: Int, hook_end: Int) -> Bool {
  0 <= size <= end - 4
    and end <= bytes.size
    and 0 <= hook_end <= span.max_game_size
    and bytes.load_le32(end - size - 4) == crc.crc32_of(u32(hook_end), bytes[end - size..end])
}

// Whether `bytes` begins with this tag, as the table above lays it out, given that they're at
// `address`.
pub spec fn Tag.is_spelled_by(self, bytes: [u8], address: Address) -> Bool {
  opaque

  end = @size()
  end <= bytes.size
    and bytes[0] == 'T'
    and bytes[1] == 'A'
    and bytes[2] == 'G'
    and bytes[3] == @kind().letter
    and bytes[4] == @filler
    and bytes[5] == @owner.size
    and bytes.load_le16(6) == @version
    and bytes.load_le16(8) == @number
    and bytes.load_le16(10) == @count
    and bytes.load_le16(12) == @length
    and bytes.load_le32(14) == @body_crc
    and (if @site is some(site) {
      bytes.load_le32(18) == site.start and bytes.load_le32(22) == site.written_crc
    } else {
      true
    })
    and (if @link() is some(link) {
      bytes.load_le16(26) == link.size and bytes.load_le32(28) == link.rank
    } else {
      true
    })
    and bytes[end - 4 - @owner.size..end - 4] == @owner.bytes
    and bytes.load_le32(end - 4) == crc.crc32_of(u32(address), bytes[..end - 4])
}

// A tag reads back as it was written, whatever comes after it.
pub proof fn reads_back(written: Tag, address: Address, bytes: [u8]) {
  require 0 < written.length, written.size() + written.length <= bytes.size
  claim if bytes.starts_with(written.encode(address)) { decode(bytes, address) == written }
}

pub fn Tag.encode(self, address: Address) -> List<u8> {
  claim result.size == @size() and @is_spelled_by(result, address)

  var bytes = copy magic.bytes
  bytes.push(@kind().letter)
  bytes.push(@filler)
  bytes.push(u8(@owner.size))
  bytes.put_le16(@version)
  bytes.put_le16(@number)
  bytes.put_le16(@count)
  bytes.put_le16(@length)
  bytes.put_le32(@body_crc)
  if @site is some(site) {
    bytes.put_le32(u32(site.start))
    bytes.put_le32(site.written_crc)
  }

  if @link() is some(link) {
    bytes.put_le16(link.size)
    bytes.put_le32(link.rank)
  }

  bytes.extend(@owner)
  bytes.put_le32(crc.crc32(u32(address), bytes))
  bytes
}

// Reads the tag that `bytes` begins with, given that they're at `address`. Returns none unless the
// tag is valid there, and they have room for its body too.
pub fn decode(bytes: [u8], address: Address) -> Tag? {
  claim never panics
  claim if result is some(found) {
    found.is_spelled_by(bytes, address) and 0 < found.length <= bytes.size - found.size()
  }

  claim every written: Tag {
    if written.is_spelled_by(bytes, address) and 0 < written.length <= bytes.size - written.size() {
      result == written
    }
  }

  if bytes.size < min_allocation or not bytes.starts_with(magic) { return none }
  kind: Kind = match bytes[3] {
    'P' => :piece
    'E' => :plain_edit
    'H' => :hook
    else => return none
  }

  name_start = kind.name_at
  name_end = name_start + bytes[5]
  length = bytes.load_le16(12)
  if length == 0 or name_end + checksum_size + length > bytes.size { return none }
  if bytes.load_le32(name_end) != crc.crc32(u32(address), bytes[..name_end]) { return none }

  var site: Site? = none
  if kind != :piece {
    start = try Address.of(bytes.load_le32(fixed_size))
    link_at = fixed_size + site_size
    link: Link? = if kind == :hook {
      Link { size: bytes.load_le16(link_at), rank: bytes.load_le32(link_at + 2) }
    } else {
      none
    }

    site = Site { start, written_crc: bytes.load_le32(fixed_size + 4), link }
  }

  Tag {
    owner: try Name.of(try bytes[name_start..name_end].utf8()),
    version: bytes.load_le16(6),
    number: bytes.load_le16(8),
    count: bytes.load_le16(10),
    filler: bytes[4],
    length,
    body_crc: bytes.load_le32(14),
    site,
  }
}
