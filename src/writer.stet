// Writes an add-on's pieces, edits, hooks and tags, once their places have been chosen.
part proofs/writer

import ./add_on { AddOn, Code, Change, Reference }
import ./cartridge { Area, BankSize, Cartridge }
import ./conflicts
import ./damage
import ./restore { remembers }
import ./span { Address, Span }
import ./survey { Allocation }
import ./tag { Link, Site, Tag }

// `pieces` has the place of each piece, without its tag, and `copies` that of each edit's or hook's
// copy. `allocations` is in the order of the tags' numbers.
pub data Installed {
  cartridge: Cartridge,
  pieces: List<Span>,
  copies: List<Span>,
  allocations: List<Allocation>,
}

// Where an edit's or a hook's bytes go: its site, or the slot of the next newer hook. An edit has
// no rank.
pub data Position { home: Span, rank: u32? }

// Whether the game has each piece's bytes at its place, each edit's at its address, and each hook's
// `then` bytes at the end of its copy.
pub spec fn has_add_on(after: Cartridge, new: AddOn, pieces: [Span], copies: [Span]) -> Bool {
  pieces.size == new.pieces.size
    and copies.size == new.edits.size
    and (every i, piece in new.pieces {
      has_code(after.game, pieces[i].start, piece.code, pieces + copies, after.bank_size)
    })
    and every i, change in new.edits { has_edit(after, change, copies[i], pieces + copies) }
}

pub spec fn has_edit(after: Cartridge, change: Change, kept: Span, parts: [Span]) -> Bool {
  if change.hook is some(hook) {
    appears_at(after.game, hook.then, kept.end - hook.then.size)
  } else {
    has_code(after.game, change.start, change.code, parts, after.bank_size)
  }
}

// Whether the position is right for the edit or hook. A slot has to have a whole seal.
pub spec fn Position.suits(self, change: Change, before: Cartridge) -> Bool {
  size = change.code.bytes.size
  (@rank is none) == (change.hook is none)
    and max(@home.end, change.start + size) <= before.game.size
    and ((@home.start == change.start and @home.size() == size)
      or (@rank is not none
        and @home.size() == tag.seal_size + size
        and tag.is_sealed(before.game, @home.end, size, change.start + size)))
}

// Whether the hook's bytes are at `home`, and its slot has what was there. Both are sealed.
pub spec fn is_hooked(hook: Allocation, home: Span, before: Cartridge, after: Cartridge) -> Bool {
  opaque

  site = hook.tag.site else return false
  size = hook.tag.site_length()
  after.has_layout_of(before)
    and hook.belongs_in(after)
    and size <= home.size() <= hook.tag.slot_length()
    and home.end <= before.game.size
    and damage.record_is_intact(after, hook)
    and (every at in home.start..home.end {
      before.game[at] == after.game[hook.slot_end() - (home.end - at)]
    })
    and damage.has_checksum(after.game, home.end - size, size, site.written_crc)
    and (home.size() == size or tag.is_sealed(after.game, home.end, size, site.start + size))
}

// Whether the edit or hook has been written at its position, with this tag.
pub spec fn is_made(
  change: Change,
  position: Position,
  allocation: Allocation,
  parts: [Span],
  before: Cartridge,
  after: Cartridge,
) -> Bool {
  start = position.home.end - change.code.bytes.size
  has_code(after.game, start, change.code, parts, after.bank_size)
    and has_edit(after, change, allocation.span, parts)
    and if position.rank is some(rank) {
      allocation.rank() == rank and is_hooked(allocation, position.home, before, after)
    } else {
      true
    }
}

pub spec fn writes_within(
  before: Cartridge,
  after: Cartridge,
  places: [Area],
  positions: [Position],
) -> Bool {
  after.has_layout_of(before) and every at in 0..before.game.size {
    after.game[at] == before.game[at]
      or (any position in positions { position.home.has(at) })
      or any place in places { place.span.has(at) }
  }
}

// Whether no two homes, and no home and place, share a byte.
pub spec fn have_own_homes(positions: [Position], places: [Area]) -> Bool {
  every i, position in positions {
    (every j in 0..i { position.home.is_apart_from(positions[j].home) })
      and every place in places { position.home.is_apart_from(place.span) }
  }
}

spec fn is_numbered(allocation: Allocation, new: AddOn, number: Int) -> Bool {
  found = allocation.tag
  found.owner == new.name
    and found.version == new.version
    and found.number == number
    and found.count == new.pieces.size + new.edits.size
    and 0 <= number < found.count
}

// Whether it's the add-on's tag with this number, and so covers that piece, edit or hook.
pub spec fn is_tag_for(allocation: Allocation, new: AddOn, number: Int, pieces: [Span]) -> Bool {
  found = allocation.tag
  is_numbered(allocation, new, number)
    and pieces.size == new.pieces.size
    and if number < new.pieces.size {
      found.site is none
        and found.length == pieces[number].size()
        and allocation.span.end == pieces[number].end
    } else {
      covers(allocation, new.edits[number - new.pieces.size])
    }
}

pub spec fn covers(allocation: Allocation, change: Change) -> Bool {
  allocation.tag.site is some(site)
    and site.start == change.start
    and allocation.tag.site_length() == change.code.bytes.size
    and allocation.tag.length == change.body_size()
    and allocation.is_hook() == (change.hook is not none)
}

// Whether each part has been written at its place and position, with its tag, and nothing else has.
pub spec fn is_result(
  installed: Installed,
  before: Cartridge,
  new: AddOn,
  places: [Area],
  positions: [Position],
) -> Bool {
  after = installed.cartridge
  writes_within(before, after, places, positions)
    and has_add_on(after, new, installed.pieces, installed.copies)
    and installed.allocations.size == places.size == new.pieces.size + new.edits.size
    and positions.size == new.edits.size
    and (every i, piece in installed.pieces {
      piece.size() == new.pieces[i].code.bytes.size and piece.end == places[i].span.end
    })
    and (every i, allocation in installed.allocations {
      allocation.span == places[i].span
        and is_tag_for(allocation, new, i, installed.pieces)
        and remembers(allocation, before, after)
    })
    and every i, change in new.edits {
      allocation = installed.allocations[new.pieces.size + i]
      installed.copies[i].size() == change.copy_size()
        and installed.copies[i].end == allocation.span.end
        and is_made(
          change,
          positions[i],
          allocation,
          installed.pieces + installed.copies,
          before,
          after,
        )
    }
}

pub fn write_add_on(
  before: Cartridge,
  new: AddOn,
  places: [Area],
  positions: [Position],
) -> Installed {
  proved require new.is_well_formed()
  proved require places.size == new.pieces.size + new.edits.size
  proved require every place in places { before.may_take(place) }
  proved require cartridge.are_apart(places) and conflicts.avoid_areas(new.edits, before.areas)
  proved require every i, piece in new.pieces {
    places[i].span.size() == tag.size_for(new.name, :piece) + piece.code.bytes.size
  }

  proved require every i, change in new.edits {
    places[new.pieces.size + i].span.size()
      == tag.size_for(new.name, change.kind()) + change.body_size()
  }

  proved require positions.size == new.edits.size and have_own_homes(positions, places)
  proved require every i, change in new.edits { positions[i].suits(change, before) }

  claim is_result(result, before, new, places, positions)

  pieces = List.filled_by(new.pieces.size, i => {
    Span { start: places[i].span.end - new.pieces[i].code.bytes.size, end: places[i].span.end }
  })

  copies = List.filled_by(new.edits.size, i => {
    end = places[new.pieces.size + i].span.end
    Span { start: end - new.edits[i].copy_size(), end }
  })

  parts = pieces + copies
  var after = copy before, allocations = List<Allocation>()
  for i, piece in new.pieces {
    invariant writes_within(before, after, places, positions)
    invariant every j in 0..i {
      has_code(after.game, pieces[j].start, new.pieces[j].code, parts, before.bank_size)
    }

    invariant allocations.size == i and every j, done in allocations {
      done.span == places[j].span
        and is_tag_for(done, new, j, pieces)
        and remembers(done, before, after)
    }

    body = link(piece.code, parts, before.bank_size)
    allocation = write_tagged(edit after, new, i, places[i], body, site: none)
    allocations.push(allocation)
  }

  for i, change in new.edits {
    invariant every j, piece in new.pieces {
      has_code(after.game, pieces[j].start, piece.code, parts, before.bank_size)
    }

    invariant allocations.size == new.pieces.size + i and every j, done in allocations {
      done.span == places[j].span
        and is_tag_for(done, new, j, pieces)
        and remembers(done, before, after)
    }

    invariant every j in 0..i {
      is_made(new.edits[j], positions[j], allocations[new.pieces.size + j], parts, before, after)
    }

    spec earlier = after
    number = new.pieces.size + i
    allocation = write_edit(before, edit after, new, number, places[number], positions[i], parts)
    prove every j in 0..i {
      is_made(new.edits[j], positions[j], allocations[new.pieces.size + j], parts, before, after)
    } by {
      is_still_made(
        new.edits[j],
        positions[j],
        allocations[new.pieces.size + j],
        parts,
        before,
        earlier,
        after,
      )
    }

    prove every done in allocations { remembers(done, before, after) } by {
      restore.still_remembers(done, before, earlier, after)
    }

    allocations.push(allocation)
  }

  Installed { cartridge: after, pieces, copies, allocations }
}

// Writes the edit or hook whose tag has this number.
fn write_edit(
  before: Cartridge,
  edit after: Cartridge,
  new: AddOn,
  number: Size,
  place: Area,
  position: Position,
  parts: [Span],
) -> Allocation {
  proved require new.pieces.size <= number < new.pieces.size + new.edits.size
  spec wanted = new.edits[number - new.pieces.size]
  proved require after.has_layout_of(before) and before.may_take(place)
  proved require wanted.is_well_formed() and position.suits(wanted, before)
  proved require before.may_edit(wanted.start, wanted.start + wanted.code.bytes.size)
  proved require place.span.size() == tag.size_for(new.name, wanted.kind()) + wanted.body_size()
  proved require position.home.is_apart_from(place.span)
  proved require every part in parts { part.start < cartridge.max_banks * before.bank_size }

  claim after.has_layout_of(before) and every at in 0..before.game.size {
    place.span.has(at) or position.home.has(at) or after.game[at] == (old after).game[at]
  }

  claim result.span == place.span and is_numbered(result, new, number) and covers(result, wanted)
  claim remembers(result, before, after) and is_made(wanted, position, result, parts, before, after)

  change = new.edits[number - new.pieces.size]
  home = position.home
  written = link(change.code, parts, before.bank_size)
  replaced = before.game[home.end - written.size..home.end]
  body = sealed(change, replaced) + (change.hook?.then else [])
  site = Site {
    start: change.start,
    written_crc: tag.checksum(written),
    link: position.rank.map(rank => Link { size: u16(written.size), rank }),
  }

  allocation = write_tagged(edit after, new, number, place, body, site)
  spec tagged = after
  after.write(home.start, sealed(change, written).last_items(home.size()))
  proof survey.stays_valid(allocation, tagged, after)
  prove after.game[home.end - written.size..home.end] == written
  prove after.game[allocation.body_start()..allocation.span.end] == body
  prove after.game[allocation.replaced_start()..allocation.replaced_start() + written.size]
    == replaced
  prove after.game[allocation.slot_end()..allocation.span.end]
    == tagged.game[allocation.slot_end()..allocation.span.end]
  allocation
}

// The bytes as the start of a tag's body holds them, which for a hook is behind their seal.
fn sealed(change: Change, bytes: [u8]) -> List<u8> {
  claim if change.hook is none {
    result == bytes
  } else {
    result.size == tag.seal_size + bytes.size
      and appears_at(result, bytes, tag.seal_size)
      and result.load_le32(0) == tag.seal(bytes, change.site().end)
  }

  if change.hook is none { return copy bytes }
  concat([tag.seal(bytes, change.site().end).le_bytes(), bytes])
}

fn write_tagged(
  edit target: Cartridge,
  owner: AddOn,
  number: Size,
  place: Area,
  body: [u8],
  site: Site?,
) -> Allocation {
  proved require place.span.size() == tag.size_for(owner.name, tag.kind_for(site)) + body.size
  claim target.has_layout_of(old target)
  claim appears_at(target.game, body, place.span.end - body.size)
  claim every at in 0..target.game.size {
    place.span.has(at) or target.game[at] == (old target).game[at]
  }

  claim result.span == place.span
  claim result.tag.owner == owner.name
    and result.tag.version == owner.version
    and result.tag.number == number
  claim result.tag.count == owner.pieces.size + owner.edits.size
    and result.tag.filler == place.filler
  claim result.tag.length == body.size and result.tag.site == site
  claim damage.body_is_intact(target, result)
  claim result.tag.is_spelled_by(
    target.game[place.span.start..place.span.start + result.tag.size()],
    place.span.start,
  )

  marker = Tag {
    owner: owner.name,
    version: owner.version,
    number: u16(number),
    count: u16(owner.pieces.size + owner.edits.size),
    filler: place.filler,
    length: u16(body.size),
    body_crc: tag.checksum(body[tag.slot_length_for(site)..]),
    site,
  }

  target.write(place.span.start, marker.encode(place.span.start))
  target.write(place.span.end - body.size, body)
  Allocation { span: place.span, tag: marker }
}

// Whether the reference, in code that begins at `start`, has the value that README.md gives.
spec fn refers_to(
  target: Address,
  reference: Reference,
  bytes: [u8],
  start: Int,
  bank_size: BankSize,
) -> Bool {
  at = start + reference.at
  0 <= at and at + reference.form.width <= bytes.size and match reference.form {
    :bank => bytes[at] == target / bank_size
    :offset => bytes[at] + 0x100 * bytes[at + 1] == target % bank_size
    :address => bytes[at] + 0x100 * bytes[at + 1] + 0x10000 * bytes[at + 2] == target
  }
}

// Whether `bytes` has the code at `start`, with each reference filled in.
pub spec fn has_code(
  bytes: [u8],
  start: Int,
  code: Code,
  parts: [Span],
  bank_size: BankSize,
) -> Bool {
  0 <= start
    and start + code.bytes.size <= bytes.size
    and (every at in 0..code.bytes.size {
      bytes[start + at] == code.bytes[at] or any reference in code.references { reference.has(at) }
    })
    and every reference in code.references {
      reference.part < parts.size
        and refers_to(parts[reference.part].start, reference, bytes, start, bank_size)
    }
}

// Fills in the references, now that the parts have addresses.
fn link(code: Code, parts: [Span], bank_size: BankSize) -> List<u8> {
  proved require every part in parts { part.start < cartridge.max_banks * bank_size }
  claim result.size == code.bytes.size and has_code(result, 0, code, parts, bank_size)

  var bytes = copy code.bytes
  for i, reference in code.references {
    invariant every filled in code.references[..i] {
      filled.part < parts.size and refers_to(parts[filled.part].start, filled, bytes, 0, bank_size)
    }

    address = parts[reference.part].start
    value = match reference.form {
      :bank => address / bank_size
      :offset => address % bank_size
      :address => address
    }

    width = reference.form.width
    bytes[reference.at..reference.at + width].copy_from(u32(value).le_bytes()[..width])
  }

  bytes
}
