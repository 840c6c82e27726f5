// Installs, upgrades and removes add-ons. Each returns a new cartridge, so a refusal changes
// nothing.
import ./add_on { AddOn, Code, Piece, Reference }
import ./allocate { Request }
import ./cartridge { Area, BankSize, Cartridge }
import ./conflicts { Conflict }
import ./damage { Damage }
import ./span { Address, Span }
import ./survey { Allocation }
import ./tag { Name, Site, Tag }

pub type CannotRemove =
  | not_installed
  | damaged(List<Damage>)
  | would_complete_tag(Address)  // The data there would be a valid tag once the add-on was gone.

pub type CannotInstall =
  | already_installed(version: u16)
  | nothing_to_upgrade
  | newer_installed(version: u16)
  | damaged(List<Damage>)
  | conflicts(List<Conflict>)
  | no_room(allocate.NoRoom)
  | would_be_misread
  | would_complete_tag(Address)  // The old version can't be removed.

// `pieces` has the place of each piece, without its tag.
pub data Installed { cartridge: Cartridge, pieces: List<Span> }

// Every byte that differs is in one of the add-on's edits, or else was declared filler.
spec fn changes_only_its_own(before: Cartridge, after: Cartridge, new: AddOn) -> Bool {
  after.has_layout_of(before) and every at in 0..before.game.size {
    after.game[at] == before.game[at]
      or (any change in new.edits { change.has(at) })
      or any area in before.areas { area.span.has(at) and before.game[at] == area.filler }
  }
}

// No byte of an add-on that was there has changed, whether it's in a tag, a body or an edit.
spec fn leaves_alone(before: Cartridge, after: Cartridge, allocations: [Allocation]) -> Bool {
  every allocation in allocations {
    every at in 0..before.game.size {
      if allocation.owns(at) { after.game[at] == before.game[at] }
    }
  }
}

// Whether the piece is inside one bank, and has the bank and the alignment that it asked for.
spec fn suits(place: Span, piece: Piece, bank_size: BankSize) -> Bool {
  place.size() == piece.code.bytes.size
    and place.is_in_one_bank(bank_size)
    and place.start % piece.alignment == 0
    and if piece.bank is some(bank) { place.is_in_bank(bank, bank_size) } else { true }
}

// Whether each piece has a place that suits it, and shares no byte with another.
spec fn are_places_for(new: AddOn, pieces: [Span], bank_size: BankSize) -> Bool {
  pieces.size == new.pieces.size and every i, place in pieces {
    suits(place, new.pieces[i], bank_size) and every j in 0..i { place.is_apart_from(pieces[j]) }
  }
}

// Whether the game has each piece's bytes at its place, and each edit's at its address.
spec fn has_add_on(after: Cartridge, new: AddOn, pieces: [Span]) -> Bool {
  pieces.size == new.pieces.size
    and (every i, piece in new.pieces {
      has_code(after.game, pieces[i].start, piece.code, pieces, after.bank_size)
    })
    and every change in new.edits {
      has_code(after.game, change.start, change.code, pieces, after.bank_size)
    }
}

pub fn install(before: Cartridge, new: AddOn) -> Installed fails CannotInstall {
  proved require new.is_well_formed()
  claim if succeeds { changes_only_its_own(before, result.cartridge, new) }
  claim if succeeds {
    leaves_alone(before, result.cartridge, survey.of(before).allocations)
  }

  claim if succeeds { are_places_for(new, result.pieces, before.bank_size) }
  claim if succeeds { has_add_on(result.cartridge, new, result.pieces) }
  claim if succeeds {
    every change in new.edits { conflicts.suits(change, before.game) }
  }

  claim if succeeds { removal_gives(result.cartridge, new.name, before) }

  found = survey.of(before)
  if found.owned_by(new.name).first() is some(existing) {
    fail :already_installed(existing.tag.version)
  }

  lost = damage.lost_tags(found)
  if not lost.is_empty() { fail :damaged(lost) }

  clashes = conflicts.find(new.edits, before, found)
  if not clashes.is_empty() { fail :conflicts(clashes) }

  places = allocate.place(requests_for(new), found.holes, before.bank_size) catch e {
    fail CannotInstall.no_room(e)
  }

  installed = write_add_on(before, new, places)

  // Untagged data may hold most of a tag, which the new bytes would complete. It would then hide
  // the real tag that it ran into. So this rehearses the removal, as a later run would do it.
  if not removal_gives(installed.cartridge, new.name, before) { fail :would_be_misread }
  installed
}

fn removal_gives(after: Cartridge, name: Str, before: Cartridge) -> Bool {
  restored = remove(after, name) catch _ { return false }
  restored == before
}

// The new version may use the old one's space and edit the same bytes.
pub fn upgrade(before: Cartridge, new: AddOn) -> Installed fails CannotInstall {
  proved require new.is_well_formed()
  claim if succeeds { result == install(remove(before, new.name), new) }

  if survey.of(before).owned_by(new.name).first() is some(existing)
      and existing.tag.version > new.version {
    fail :newer_installed(existing.tag.version)
  }

  without_old = remove(before, new.name) catch e {
    fail match e {
      :not_installed => CannotInstall.nothing_to_upgrade
      :damaged(found) => CannotInstall.damaged(found)
      :would_complete_tag(at) => CannotInstall.would_complete_tag(at)
    }
  }

  install(without_old, new)
}

// The pieces come first and then the edits, which is also how their tags are numbered.
pub fn requests_for(new: AddOn) -> List<Request> {
  for_pieces = new.pieces.map(piece => Request {
    tag_size: tag.size_for(new.name, is_edit: false),
    body_size: piece.code.bytes.size,
    alignment: piece.alignment,
    bank: piece.bank,
  })

  for_edits = new.edits.map(change => Request {
    tag_size: tag.size_for(new.name, is_edit: true),
    body_size: change.code.bytes.size,
  })

  for_pieces + for_edits
}

spec fn writes_within(before: Cartridge, after: Cartridge, new: AddOn, places: [Area]) -> Bool {
  after.has_layout_of(before) and every at in 0..before.game.size {
    after.game[at] == before.game[at]
      or (any change in new.edits { change.has(at) })
      or any place in places { place.span.has(at) }
  }
}

fn write_add_on(before: Cartridge, new: AddOn, places: [Area]) -> Installed {
  proved require new.is_well_formed()
  proved require places.size == new.pieces.size + new.edits.size
  proved require every place in places { before.may_take(place) }
  proved require cartridge.are_apart(places) and conflicts.avoid_areas(new.edits, before.areas)
  proved require every i, piece in new.pieces {
    places[i].span.size() == tag.size_for(new.name, false) + piece.code.bytes.size
  }

  proved require every i, change in new.edits {
    places[new.pieces.size + i].span.size() == tag.size_for(new.name, true) + change.code.bytes.size
  }

  claim writes_within(before, result.cartridge, new, places)
  claim has_add_on(result.cartridge, new, result.pieces)
  claim result.pieces.size == new.pieces.size
  claim every i, piece in result.pieces {
    piece.size() == new.pieces[i].code.bytes.size and piece.end == places[i].span.end
  }

  pieces = List.filled_by(new.pieces.size, i => {
    Span { start: places[i].span.end - new.pieces[i].code.bytes.size, end: places[i].span.end }
  })

  var after = copy before
  for i, piece in new.pieces {
    invariant writes_within(before, after, new, places)
    invariant every j in 0..i {
      has_code(after.game, pieces[j].start, new.pieces[j].code, pieces, before.bank_size)
    }

    body = link(piece.code, pieces, before.bank_size)
    write_tagged(edit after, new, i, places[i], body, site: none)
  }

  for i, change in new.edits {
    invariant writes_within(before, after, new, places)
    invariant every j, piece in new.pieces {
      has_code(after.game, pieces[j].start, piece.code, pieces, before.bank_size)
    }

    invariant every j in 0..i {
      has_code(after.game, new.edits[j].start, new.edits[j].code, pieces, before.bank_size)
    }

    written = link(change.code, pieces, before.bank_size)
    replaced = before.game[change.start..change.site().end]
    number = new.pieces.size + i
    site = Site { start: change.start, written_crc: tag.checksum(written) }
    write_tagged(edit after, new, number, places[number], replaced, site)
    after.write(change.start, written)
  }

  Installed { cartridge: after, pieces }
}

fn write_tagged(
  edit target: Cartridge,
  owner: AddOn,
  number: Size,
  place: Area,
  body: [u8],
  site: Site?,
) {
  proved require place.span.size() == tag.size_for(owner.name, site is not none) + body.size
  claim target.has_layout_of(old target)
  claim appears_at(target.game, body, place.span.end - body.size)
  claim every at in 0..target.game.size {
    place.span.has(at) or target.game[at] == (old target).game[at]
  }

  marker = Tag {
    owner: owner.name,
    version: owner.version,
    number: u16(number),
    count: u16(owner.pieces.size + owner.edits.size),
    filler: place.filler,
    length: u16(body.size),
    body_crc: tag.checksum(body),
    site,
  }

  target.write(place.span.start, marker.encode(place.span.start))
  target.write(place.span.end - body.size, body)
}

// Whether the reference, in code that begins at `start`, has the value that README.md gives.
spec fn refers_to(
  target: Address,
  reference: Reference,
  bytes: [u8],
  start: Int,
  bank_size: BankSize,
) -> Bool {
  at = start + reference.at
  0 <= at and at + reference.form.width <= bytes.size and match reference.form {
    :bank => bytes[at] == target / bank_size
    :offset => bytes[at] + 0x100 * bytes[at + 1] == target % bank_size
    :address => bytes[at] + 0x100 * bytes[at + 1] + 0x10000 * bytes[at + 2] == target
  }
}

// Whether `bytes` has the code at `start`, with each reference filled in.
spec fn has_code(bytes: [u8], start: Int, code: Code, pieces: [Span], bank_size: BankSize) -> Bool {
  0 <= start
    and start + code.bytes.size <= bytes.size
    and (every at in 0..code.bytes.size {
      bytes[start + at] == code.bytes[at] or any reference in code.references { reference.has(at) }
    })
    and every reference in code.references {
      reference.piece < pieces.size
        and refers_to(pieces[reference.piece].start, reference, bytes, start, bank_size)
    }
}

// Fills in the references, now that the pieces have addresses.
fn link(code: Code, pieces: [Span], bank_size: BankSize) -> List<u8> {
  proved require every piece in pieces { piece.start < cartridge.max_banks * bank_size }
  claim result.size == code.bytes.size and has_code(result, 0, code, pieces, bank_size)

  var bytes = copy code.bytes
  for i, reference in code.references {
    invariant bytes.size == code.bytes.size
    invariant every at in 0..bytes.size {
      bytes[at] == code.bytes[at] or any filled in code.references { filled.has(at) }
    }

    invariant every filled in code.references[..i] {
      filled.piece < pieces.size
        and refers_to(pieces[filled.piece].start, filled, bytes, 0, bank_size)
    }

    address = pieces[reference.piece].start
    value = match reference.form {
      :bank => address / bank_size
      :offset => address % bank_size
      :address => address
    }

    width = reference.form.width
    bytes[reference.at..reference.at + width].copy_from(u32(value).le_bytes()[..width])
  }

  bytes
}

spec fn changes_only(before: Cartridge, after: Cartridge, owned: [Allocation]) -> Bool {
  after.has_layout_of(before) and every at in 0..before.game.size {
    after.game[at] == before.game[at] or any allocation in owned { allocation.owns(at) }
  }
}

// What this allocation records was at an address before it came: filler under its tag and body, and
// its body under its edit. That's none elsewhere, and under an edit whose body is damaged.
spec fn replaced_byte(current: Cartridge, allocation: Allocation, at: Int) -> u8? {
  if allocation.span.has(at) { return allocation.tag.filler }
  site = try allocation.tag.site
  if not (allocation.owns(at) and damage.body_is_intact(current, allocation)) { return none }
  current.game[allocation.span.end - allocation.tag.length + (at - site.start)]
}

// Each byte that these allocations replaced is back, and every other byte is as it was.
spec fn puts_back(before: Cartridge, after: Cartridge, owned: [Allocation]) -> Bool {
  after.has_layout_of(before) and every at in 0..before.game.size {
    (any allocation in owned { replaced_byte(before, allocation, at) == after.game[at] })
      or (after.game[at] == before.game[at]
        and every allocation in owned { replaced_byte(before, allocation, at) is none })
  }
}

// The tags of every other add-on.
spec fn all_but(name: Str, allocations: [Allocation]) -> List<Allocation> {
  allocations.filter(allocation => allocation.tag.owner != name)
}

// Refuses a damaged add-on, since removing it would lose somebody's change, or leave part of it.
pub fn remove(before: Cartridge, name: Str) -> Cartridge fails CannotRemove {
  claim if succeeds {
    changes_only(before, result, survey.of(before).owned_by(name))
  }

  claim if succeeds { puts_back(before, result, survey.of(before).owned_by(name)) }
  claim if succeeds {
    damage.is_undamaged(before, survey.of(before).owned_by(name))
  }

  claim (fails :not_installed) == survey.of(before).owned_by(name).is_empty()
  claim if fails :damaged(_) {
    not damage.is_undamaged(before, survey.of(before).owned_by(name))
  }

  claim if succeeds {
    survey.of(result).allocations == all_but(name, survey.of(before).allocations)
  }

  removed = remove_remains(before, name)
  if not removed.damage.is_empty() { fail :damaged(removed.damage) }
  removed.cartridge
}

pub data Removed { cartridge: Cartridge, damage: List<Damage> }

// Removes what can be found of an add-on. An edit stays if the bytes that it replaced are lost.
pub fn remove_remains(before: Cartridge, name: Str) -> Removed fails CannotRemove {
  claim if succeeds {
    changes_only(before, result.cartridge, survey.of(before).owned_by(name))
  }

  claim if succeeds {
    puts_back(before, result.cartridge, survey.of(before).owned_by(name))
  }

  claim if succeeds {
    result.damage.is_empty() == damage.is_undamaged(before, survey.of(before).owned_by(name))
  }

  claim (fails :not_installed) == survey.of(before).owned_by(name).is_empty()
  claim never fails :damaged(_)

  claim if succeeds {
    survey.of(result.cartridge).allocations == all_but(name, survey.of(before).allocations)
  }

  found = survey.of(before)
  owned = found.owned_by(name)
  if owned.is_empty() { fail :not_installed }

  after = undo(before, owned)

  // Untagged data may hold most of a tag, which the filler that's been put back would complete.
  others = found.allocations.filter(allocation => allocation.tag.owner != name)
  prove every other in others { other.is_valid_in(after) } by {
    prove every allocation in owned { allocation.span.is_apart_from(other.span) }
    survey.stays_valid(other, before, after)
  }

  if survey.find_false_tag(after, others) is some(stray) {
    fail :would_complete_tag(stray.span.start)
  }

  Removed { cartridge: after, damage: damage.in_add_on(before, owned) }
}

fn undo(before: Cartridge, owned: [Allocation]) -> Cartridge {
  proved require every allocation in owned { allocation.belongs_in(before) }
  claim never panics
  claim changes_only(before, result, owned) and puts_back(before, result, owned)

  var after = copy before
  for i, allocation in owned {
    invariant puts_back(before, after, owned[..i])

    if allocation.site() is some(site) and damage.has_intact_body(before, allocation) {
      after.write(site.start, before.bytes_in(allocation.body()))
    }

    after.fill(allocation.span, allocation.tag.filler)
  }

  after
}
