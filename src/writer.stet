// Writes an add-on's pieces, edits, hooks and tags, once their places have been chosen.
import ./add_on { AddOn, Code, Edit, Reference }
import ./cartridge { Area, BankSize, Cartridge }
import ./conflicts
import ./damage
import ./restore { remembers }
import ./span { Address, Span }
import ./survey { Allocation }
import ./tag { Link, Site, Tag }

// `pieces` has the place of each piece, without its tag, and `copies` that of each edit's or hook's
// copy. `allocations` is in the order of the tags' numbers.
pub data Installed {
  cartridge: Cartridge,
  pieces: List<Span>,
  copies: List<Span>,
  allocations: List<Allocation>,
}

// Where an edit's or a hook's bytes go: its site, or the slot of the next newer hook. An edit has
// no rank.
pub data Position { home: Span, rank: u32? }

// Whether the game has each piece's bytes at its place, and each edit's at its address.
pub spec fn has_add_on(after: Cartridge, new: AddOn, pieces: [Span]) -> Bool {
  pieces.size == new.pieces.size
    and (every i, piece in new.pieces {
      has_code(after.game, pieces[i].start, piece.code, pieces, after.bank_size)
    })
    and every change in new.edits {
      has_code(after.game, change.start, change.code, pieces, after.bank_size)
    }
}

spec fn writes_within(before: Cartridge, after: Cartridge, new: AddOn, places: [Area]) -> Bool {
  after.has_layout_of(before) and every at in 0..before.game.size {
    after.game[at] == before.game[at]
      or (any change in new.edits { change.has(at) })
      or any place in places { place.span.has(at) }
  }
}

// Whether it's the add-on's tag with this number, and so covers that piece or that edit.
pub spec fn is_tag_for(allocation: Allocation, new: AddOn, number: Int, pieces: [Span]) -> Bool {
  found = allocation.tag
  found.owner == new.name
    and found.version == new.version
    and found.number == number
    and found.count == new.pieces.size + new.edits.size
    and 0 <= number < found.count
    and pieces.size == new.pieces.size
    and if number < new.pieces.size {
      found.site is none
        and found.length == pieces[number].size()
        and allocation.span.end == pieces[number].end
    } else {
      change = new.edits[number - new.pieces.size]
      found.site is some(site)
        and site.start == change.start
        and found.length == change.code.bytes.size
    }
}

pub fn write_add_on(
  before: Cartridge,
  new: AddOn,
  places: [Area],
  positions: [Position],
) -> Installed {
  proved require new.is_well_formed()
  proved require places.size == new.pieces.size + new.edits.size
  proved require every place in places { before.may_take(place) }
  proved require cartridge.are_apart(places) and conflicts.avoid_areas(new.edits, before.areas)
  proved require every i, piece in new.pieces {
    places[i].span.size() == tag.size_for(new.name, :piece) + piece.code.bytes.size
  }

  proved require every i, change in new.edits {
    places[new.pieces.size + i].span.size()
      == tag.size_for(new.name, change.kind()) + change.body_size()
  }

  claim writes_within(before, result.cartridge, new, places)
  claim has_add_on(result.cartridge, new, result.pieces)
  claim result.pieces.size == new.pieces.size
  claim every i, piece in result.pieces {
    piece.size() == new.pieces[i].code.bytes.size and piece.end == places[i].span.end
  }

  claim result.allocations.size == places.size
  claim every i, allocation in result.allocations {
    allocation.span == places[i].span
      and is_tag_for(allocation, new, i, result.pieces)
      and remembers(allocation, before, result.cartridge)
  }

  pieces = List.filled_by(new.pieces.size, i => {
    Span { start: places[i].span.end - new.pieces[i].code.bytes.size, end: places[i].span.end }
  })

  copies = List.filled_by(new.edits.size, i => {
    end = places[new.pieces.size + i].span.end
    Span { start: end - new.edits[i].copy_size(), end }
  })

  parts = pieces + copies
  var after = copy before, allocations = List<Allocation>()
  for i, piece in new.pieces {
    invariant writes_within(before, after, new, places)
    invariant every j in 0..i {
      has_code(after.game, pieces[j].start, new.pieces[j].code, pieces, before.bank_size)
    }

    invariant allocations.size == i and every j, done in allocations {
      done.span == places[j].span
        and is_tag_for(done, new, j, pieces)
        and remembers(done, before, after)
    }

    spec earlier = after
    body = link(piece.code, parts, before.bank_size)
    allocation = write_tagged(edit after, new, i, places[i], body, site: none)
    prove every done in allocations { remembers(done, before, after) } by {
      restore.still_remembers(done, before, earlier, after)
    }

    prove remembers(allocation, before, after)
    allocations.push(allocation)
  }

  for i, change in new.edits {
    invariant writes_within(before, after, new, places)
    invariant every j, piece in new.pieces {
      has_code(after.game, pieces[j].start, piece.code, pieces, before.bank_size)
    }

    invariant every j in 0..i {
      has_code(after.game, new.edits[j].start, new.edits[j].code, pieces, before.bank_size)
    }

    invariant allocations.size == new.pieces.size + i and every j, done in allocations {
      done.span == places[j].span
        and is_tag_for(done, new, j, pieces)
        and remembers(done, before, after)
    }

    spec earlier = after
    written = link(change.code, parts, before.bank_size)
    home = positions[i].home
    replaced = before.game[home.end - written.size..home.end]
    body = sealed(change, replaced) + (change.hook?.then else [])
    site = Site {
      start: change.start,
      written_crc: tag.checksum(written),
      link: positions[i].rank.map(rank => Link { size: u16(written.size), rank }),
    }

    number = new.pieces.size + i
    allocation = write_tagged(edit after, new, number, places[number], body, site)
    after.write(home.start, sealed(change, written).last_items(home.size()))
    prove every done in allocations { remembers(done, before, after) } by {
      restore.still_remembers(done, before, earlier, after)
    }

    prove remembers(allocation, before, after)
    allocations.push(allocation)
  }

  Installed { cartridge: after, pieces, copies, allocations }
}

// The bytes as the start of a tag's body holds them, which for a hook is behind their seal.
fn sealed(change: Edit, bytes: [u8]) -> List<u8> {
  if change.hook is none { return copy bytes }
  concat([tag.seal(bytes, change.site().end).le_bytes(), bytes])
}

fn write_tagged(
  edit target: Cartridge,
  owner: AddOn,
  number: Size,
  place: Area,
  body: [u8],
  site: Site?,
) -> Allocation {
  proved require place.span.size() == tag.size_for(owner.name, tag.kind_for(site)) + body.size
  claim target.has_layout_of(old target)
  claim appears_at(target.game, body, place.span.end - body.size)
  claim every at in 0..target.game.size {
    place.span.has(at) or target.game[at] == (old target).game[at]
  }

  claim result.span == place.span
  claim result.tag.owner == owner.name
    and result.tag.version == owner.version
    and result.tag.number == number
  claim result.tag.count == owner.pieces.size + owner.edits.size
    and result.tag.filler == place.filler
  claim result.tag.length == body.size and result.tag.site == site
  claim damage.body_is_intact(target, result)
  claim result.tag.is_spelled_by(
    target.game[place.span.start..place.span.start + result.tag.size()],
    place.span.start,
  )

  marker = Tag {
    owner: owner.name,
    version: owner.version,
    number: u16(number),
    count: u16(owner.pieces.size + owner.edits.size),
    filler: place.filler,
    length: u16(body.size),
    body_crc: tag.checksum(body[tag.slot_length_for(site)..]),
    site,
  }

  target.write(place.span.start, marker.encode(place.span.start))
  target.write(place.span.end - body.size, body)
  Allocation { span: place.span, tag: marker }
}

// Whether the reference, in code that begins at `start`, has the value that README.md gives.
spec fn refers_to(
  target: Address,
  reference: Reference,
  bytes: [u8],
  start: Int,
  bank_size: BankSize,
) -> Bool {
  at = start + reference.at
  0 <= at and at + reference.form.width <= bytes.size and match reference.form {
    :bank => bytes[at] == target / bank_size
    :offset => bytes[at] + 0x100 * bytes[at + 1] == target % bank_size
    :address => bytes[at] + 0x100 * bytes[at + 1] + 0x10000 * bytes[at + 2] == target
  }
}

// Whether `bytes` has the code at `start`, with each reference filled in.
spec fn has_code(bytes: [u8], start: Int, code: Code, parts: [Span], bank_size: BankSize) -> Bool {
  0 <= start
    and start + code.bytes.size <= bytes.size
    and (every at in 0..code.bytes.size {
      bytes[start + at] == code.bytes[at] or any reference in code.references { reference.has(at) }
    })
    and every reference in code.references {
      reference.part < parts.size
        and refers_to(parts[reference.part].start, reference, bytes, start, bank_size)
    }
}

// Fills in the references, now that the parts have addresses.
fn link(code: Code, parts: [Span], bank_size: BankSize) -> List<u8> {
  proved require every part in parts { part.start < cartridge.max_banks * bank_size }
  claim result.size == code.bytes.size and has_code(result, 0, code, parts, bank_size)

  var bytes = copy code.bytes
  for i, reference in code.references {
    invariant every filled in code.references[..i] {
      filled.part < parts.size and refers_to(parts[filled.part].start, filled, bytes, 0, bank_size)
    }

    address = parts[reference.part].start
    value = match reference.form {
      :bank => address / bank_size
      :offset => address % bank_size
      :address => address
    }

    width = reference.form.width
    bytes[reference.at..reference.at + width].copy_from(u32(value).le_bytes()[..width])
  }

  bytes
}
