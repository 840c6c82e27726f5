// Writes an add-on's pieces, edits, hooks and tags, once their places have been chosen. The top
// of chains.stet explains homes, positions and seals.
part proofs/writer

import ./add_on { AddOn, Change, Code, Part, Reference }
import ./cartridge { Area, BankSize, Cartridge }
import ./conflicts
import ./damage
import ./restore { remembers }
import ./span { Address, Span }
import ./survey { Allocation }
import ./tag { Link, Site, Tag }

// Each list has an item for each part. `contents` says where the piece, the edit's record or the
// hook's copy is, without its tag or its seal. That's the place that a reference gives.
pub data Installed { cartridge: Cartridge, contents: List<Span>, allocations: List<Allocation> }

// Where an edit's or a hook's bytes go: its site, or the slot of the next newer hook. An edit has
// no rank, and a piece has no position at all.
pub data Position { home: Span, rank: u32? }

// Whether the game has each piece's bytes at its place, each edit's at its address, and each hook's
// `then` bytes at the end of its copy.
pub spec fn has_add_on(after: Cartridge, new: AddOn, contents: [Span]) -> Bool {
  contents.size == new.parts.size
    and every i, part in new.parts { has_part(after, part, contents[i], contents) }
}

spec fn has_part(after: Cartridge, part: Part, place: Span, contents: [Span]) -> Bool {
  match part {
    :piece(piece) => has_code(after.game, place.start, piece.code, contents, after.bank_size)
    :change(change) => has_change(after, change, place, contents)
  }
}

pub spec fn has_change(after: Cartridge, change: Change, kept: Span, contents: [Span]) -> Bool {
  if change.hook is some(hook) {
    appears_at(after.game, hook.then, kept.end - hook.then.size)
  } else {
    has_code(after.game, change.start, change.code, contents, after.bank_size)
  }
}

// Whether the position is right for the edit or hook. A slot has to have a whole seal.
pub spec fn Position.suits(self, change: Change, before: Cartridge) -> Bool {
  size = change.code.bytes.size
  (@rank is none) == (change.hook is none)
    and max(@home.end, change.start + size) <= before.game.size
    and ((@home.start == change.start and @home.size() == size)
      or (@rank is not none
        and @home.size() == tag.seal_size + size
        and tag.is_sealed(before.game, @home.end, size, change.start + size)))
}

// Whether the hook's bytes are at `home`, and its slot has what was there. Both are sealed.
pub spec fn is_hooked(hook: Allocation, home: Span, before: Cartridge, after: Cartridge) -> Bool {
  opaque

  site = hook.tag.site else return false
  size = hook.tag.site_length()
  after.has_layout_of(before)
    and hook.belongs_in(after)
    and size <= home.size() <= hook.tag.slot_length()
    and home.end <= before.game.size
    and damage.record_is_intact(after, hook)
    and (every at in home.start..home.end {
      before.game[at] == after.game[hook.slot_end() - (home.end - at)]
    })
    and damage.has_checksum(after.game, home.end - size, size, site.written_crc)
    and (home.size() == size or tag.is_sealed(after.game, home.end, size, site.start + size))
}

// Whether the edit or hook has been written at its position, with this tag.
pub spec fn is_made(
  change: Change,
  position: Position,
  allocation: Allocation,
  contents: [Span],
  before: Cartridge,
  after: Cartridge,
) -> Bool {
  start = position.home.end - change.code.bytes.size
  has_code(after.game, start, change.code, contents, after.bank_size)
    and has_change(after, change, allocation.span, contents)
    and if position.rank is some(rank) {
      allocation.rank() == rank and is_hooked(allocation, position.home, before, after)
    } else {
      true
    }
}

pub spec fn writes_within(
  before: Cartridge,
  after: Cartridge,
  places: [Area],
  positions: [Position?],
) -> Bool {
  after.has_layout_of(before) and every at in 0..before.game.size {
    after.game[at] == before.game[at]
      or (any position in positions { position is some(found) and found.home.has(at) })
      or any place in places { place.span.has(at) }
  }
}

// Whether no two homes, and no home and place, share a byte.
pub spec fn have_own_homes(positions: [Position?], places: [Area]) -> Bool {
  every i in 0..positions.size {
    if positions[i] is some(position) {
      (every j in 0..i {
        if positions[j] is some(other) { position.home.is_apart_from(other.home) }
      }) and every place in places { position.home.is_apart_from(place.span) }
    }
  }
}

// Whether each edit and hook has a position that suits it, and no piece has one.
pub spec fn are_positions_for(new: AddOn, positions: [Position?], before: Cartridge) -> Bool {
  positions.size == new.parts.size and every i, part in new.parts {
    match part {
      :piece(_) => positions[i] is none
      :change(change) => positions[i] is some(position) and position.suits(change, before)
    }
  }
}

spec fn is_numbered(allocation: Allocation, new: AddOn, number: Int) -> Bool {
  found = allocation.tag
  found.owner == new.name
    and found.version == new.version
    and found.number == number
    and found.count == new.parts.size
    and 0 <= number < found.count
}

// Whether it's the add-on's tag with this number, and so covers that piece, edit or hook.
pub spec fn is_tag_for(allocation: Allocation, new: AddOn, number: Int, contents: [Span]) -> Bool {
  is_numbered(allocation, new, number)
    and contents.size == new.parts.size
    and allocation.span.end == contents[number].end
    and match new.parts[number] {
      :piece(_) => allocation.tag.site is none and allocation.tag.length == contents[number].size()
      :change(change) => covers(allocation, change)
    }
}

pub spec fn covers(allocation: Allocation, change: Change) -> Bool {
  allocation.tag.site is some(site)
    and site.start == change.start
    and allocation.tag.site_length() == change.code.bytes.size
    and allocation.tag.length == change.body_size()
    and allocation.is_hook() == (change.hook is not none)
}

// Whether the part with this number has been written at its place and position, with this tag.
spec fn is_part_written(
  new: AddOn,
  number: Int,
  place: Area,
  position: Position?,
  allocation: Allocation,
  contents: [Span],
  before: Cartridge,
  after: Cartridge,
) -> Bool {
  allocation.span == place.span
    and is_tag_for(allocation, new, number, contents)
    and contents[number].size() == new.parts[number].contents_size()
    and remembers(allocation, before, after)
    and match new.parts[number] {
      :piece(piece) =>
        has_code(after.game, contents[number].start, piece.code, contents, after.bank_size)
      :change(change) =>
        position is some(found) and is_made(change, found, allocation, contents, before, after)
    }
}

// Whether each part has been written, and nothing else has.
pub spec fn is_result(
  installed: Installed,
  before: Cartridge,
  new: AddOn,
  places: [Area],
  positions: [Position?],
) -> Bool {
  after = installed.cartridge
  writes_within(before, after, places, positions)
    and has_add_on(after, new, installed.contents)
    and installed.allocations.size == places.size == positions.size == new.parts.size
    and every i, allocation in installed.allocations {
      is_part_written(
        new,
        i,
        places[i],
        positions[i],
        allocation,
        installed.contents,
        before,
        after,
      )
    }
}

pub fn write_add_on(
  before: Cartridge,
  new: AddOn,
  places: [Area],
  positions: [Position?],
) -> Installed {
  proved require new.is_well_formed() and places.size == new.parts.size
  proved require every place in places { before.may_take(place) }
  proved require cartridge.are_apart(places) and conflicts.avoid_areas(new.parts, before.areas)
  proved require every i, part in new.parts {
    places[i].span.size() == tag.size_for(new.name, part.kind()) + part.body_size()
  }

  proved require are_positions_for(new, positions, before) and have_own_homes(positions, places)

  claim is_result(result, before, new, places, positions)

  contents = List.filled_by(new.parts.size, i => {
    Span { start: places[i].span.end - new.parts[i].contents_size(), end: places[i].span.end }
  })

  var after = copy before, allocations = List<Allocation>()
  for number, part in new.parts {
    invariant writes_within(before, after, places, positions)
    invariant allocations.size == number and every j, done in allocations {
      is_part_written(new, j, places[j], positions[j], done, contents, before, after)
    }

    spec earlier = after
    place = places[number]
    allocation = match part {
      :piece(piece) => {
        body = link(piece.code, contents, before.bank_size)
        write_tagged(edit after, new, number, place, body, site: none)
      }
      :change(change) => {
        position = positions[number] else panic("an edit or a hook has a position")
        write_change(before, edit after, new, number, change, place, position, contents)
      }
    }

    prove every j, done in allocations {
      is_part_written(new, j, places[j], positions[j], done, contents, before, after)
    } by {
      stays_written(new, j, places[j], positions[j], done, contents, before, earlier, after)
    }

    allocations.push(allocation)
  }

  Installed { cartridge: after, contents, allocations }
}

// Writes an edit or a hook, which is the part with this number.
fn write_change(
  before: Cartridge,
  edit after: Cartridge,
  new: AddOn,
  number: Size,
  change: Change,
  place: Area,
  position: Position,
  contents: [Span],
) -> Allocation {
  proved require number < new.parts.size
  proved require after.has_layout_of(before) and before.may_take(place)
  proved require change.is_well_formed() and position.suits(change, before)
  proved require before.may_edit(change.start, change.start + change.code.bytes.size)
  proved require place.span.size() == tag.size_for(new.name, change.kind()) + change.body_size()
  proved require position.home.is_apart_from(place.span)
  proved require every target in contents { target.start < cartridge.max_banks * before.bank_size }

  claim after.has_layout_of(before) and every at in 0..before.game.size {
    place.span.has(at) or position.home.has(at) or after.game[at] == (old after).game[at]
  }

  claim result.span == place.span and is_numbered(result, new, number) and covers(result, change)
  claim remembers(result, before, after)
    and is_made(change, position, result, contents, before, after)

  home = position.home
  written = link(change.code, contents, before.bank_size)
  replaced = before.game[home.end - written.size..home.end]
  body = sealed(change, replaced) + (change.hook?.then else [])
  site = Site {
    start: change.start,
    written_crc: tag.checksum(written),
    link: position.rank.map(rank => Link { size: u16(written.size), rank }),
  }

  allocation = write_tagged(edit after, new, number, place, body, site)
  spec tagged = after
  after.write(home.start, sealed(change, written).last_items(home.size()))
  proof survey.stays_valid(allocation, tagged, after)
  prove after.game[home.end - written.size..home.end] == written
  prove after.game[allocation.body_start()..allocation.span.end] == body
  prove after.game[allocation.replaced_start()..allocation.replaced_start() + written.size]
    == replaced
  prove after.game[allocation.slot_end()..allocation.span.end]
    == tagged.game[allocation.slot_end()..allocation.span.end]
  allocation
}

// The bytes as the start of a tag's body holds them, which for a hook is behind their seal.
fn sealed(change: Change, bytes: [u8]) -> List<u8> {
  claim if change.hook is none {
    result == bytes
  } else {
    result.size == tag.seal_size + bytes.size
      and appears_at(result, bytes, tag.seal_size)
      and result.load_le32(0) == tag.seal(bytes, change.site().end)
  }

  if change.hook is none { return copy bytes }
  concat([tag.seal(bytes, change.site().end).le_bytes(), bytes])
}

fn write_tagged(
  edit target: Cartridge,
  owner: AddOn,
  number: Size,
  place: Area,
  body: [u8],
  site: Site?,
) -> Allocation {
  proved require place.span.size() == tag.size_for(owner.name, tag.kind_for(site)) + body.size
  claim target.has_layout_of(old target)
  claim appears_at(target.game, body, place.span.end - body.size)
  claim every at in 0..target.game.size {
    place.span.has(at) or target.game[at] == (old target).game[at]
  }

  claim result.span == place.span
  claim result.tag.owner == owner.name
    and result.tag.version == owner.version
    and result.tag.number == number
  claim result.tag.count == owner.parts.size and result.tag.filler == place.filler
  claim result.tag.length == body.size and result.tag.site == site
  claim damage.body_is_intact(target, result)
  claim result.tag.is_spelled_by(
    target.game[place.span.start..place.span.start + result.tag.size()],
    place.span.start,
  )

  marker = Tag {
    owner: owner.name,
    version: owner.version,
    number: u16(number),
    count: u16(owner.parts.size),
    filler: place.filler,
    length: u16(body.size),
    body_crc: tag.checksum(body[tag.slot_length_for(site)..]),
    site,
  }

  target.write(place.span.start, marker.encode(place.span.start))
  target.write(place.span.end - body.size, body)
  Allocation { span: place.span, tag: marker }
}

// Whether the reference, in code that begins at `start`, has the value that README.md gives.
spec fn refers_to(
  target: Address,
  reference: Reference,
  bytes: [u8],
  start: Int,
  bank_size: BankSize,
) -> Bool {
  at = start + reference.at
  0 <= at and at + reference.form.width <= bytes.size and match reference.form {
    :bank => bytes[at] == target / bank_size
    :offset => bytes[at] + 0x100 * bytes[at + 1] == target % bank_size
    :address => bytes[at] + 0x100 * bytes[at + 1] + 0x10000 * bytes[at + 2] == target
  }
}

// Whether `bytes` has the code at `start`, with each reference filled in.
pub spec fn has_code(
  bytes: [u8],
  start: Int,
  code: Code,
  contents: [Span],
  bank_size: BankSize,
) -> Bool {
  0 <= start
    and start + code.bytes.size <= bytes.size
    and (every at in 0..code.bytes.size {
      bytes[start + at] == code.bytes[at] or any reference in code.references { reference.has(at) }
    })
    and every reference in code.references {
      reference.part < contents.size
        and refers_to(contents[reference.part].start, reference, bytes, start, bank_size)
    }
}

// Fills in the references, now that the parts have addresses.
fn link(code: Code, contents: [Span], bank_size: BankSize) -> List<u8> {
  proved require every target in contents { target.start < cartridge.max_banks * bank_size }
  claim result.size == code.bytes.size and has_code(result, 0, code, contents, bank_size)

  var bytes = copy code.bytes
  for i, reference in code.references {
    invariant every filled in code.references[..i] {
      filled.part < contents.size
        and refers_to(contents[filled.part].start, filled, bytes, 0, bank_size)
    }

    address = contents[reference.part].start
    value = match reference.form {
      :bank => address / bank_size
      :offset => address % bank_size
      :address => address
    }

    width = reference.form.width
    bytes[reference.at..reference.at + width].copy_from(u32(value).le_bytes()[..width])
  }

  bytes
}
