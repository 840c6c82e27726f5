// Installs, upgrades and removes add-ons. Each returns a new cartridge, so a refusal changes
// nothing.
part proofs/patch, proofs/chains, proofs/history, proofs/replay

import ./add_on { AddOn, Change, Part, Piece }
import ./allocate { Request }
import ./cartridge { Area, BankSize, Cartridge }
import ./chains { Chains, Level, level_of }
import ./clashes { are_clashing, has_clash }
import ./conflicts { Conflict }
import ./damage { Damage }
import ./more_filler
import ./restore { changes_only, puts_back, remembers, undo }
import ./span { Address, Span }
import ./survey { Allocation, Survey }
import ./tag
import ./writer { Installed, Position, has_add_on, is_tag_for, write_add_on }

pub type CannotRemove =
  | not_installed
  | damaged(List<Damage>)
  | would_complete_tag(Address)  // The data there would be a valid tag once the add-on was gone.

pub type CannotInstall =
  | already_installed(version: u16)
  | nothing_to_upgrade
  | newer_installed(version: u16)
  | damaged(List<Damage>)
  | conflicts(List<Conflict>)
  | chain_full(Span)
  | no_room(allocate.NoRoom)
  | would_be_misread
  | would_complete_tag(Address)  // The old version can't be removed.

// Every byte that differs is in one of the add-on's edits or hooks, is in the slot of a hook whose
// chain it joins, or else was declared filler.
spec fn changes_only_its_own(before: Cartridge, after: Cartridge, new: AddOn) -> Bool {
  after.has_layout_of(before) and every at in 0..before.game.size {
    after.game[at] == before.game[at]
      or (any part in new.parts {
        part is :change(change)
          and (change.has(at) or any other in tags_in(before) {
            conflicts.joins(change, other) and other.slot_has(at)
          })
      })
      or any area in before.areas { area.span.has(at) and before.game[at] == area.filler }
  }
}

// No byte of an add-on that was there has changed, whether it's in a tag, a piece, an edit or its
// record, or a hook's `then` bytes.
spec fn leaves_alone(before: Cartridge, after: Cartridge, allocations: [Allocation]) -> Bool {
  every allocation in allocations {
    every at in 0..before.game.size {
      if allocation.has_to_itself(at) { after.game[at] == before.game[at] }
    }
  }
}

// Whether its tag and its body are as they were, apart from a hook's slot.
spec fn keeps_tagged(allocation: Allocation, before: Cartridge, after: Cartridge) -> Bool {
  every at in allocation.span.start..allocation.span.end {
    allocation.slot_has(at) or after.game.get(at) == before.game.get(at)
  }
}

// Untagged data may begin or end with the filler byte, so nothing is written right beside it.
spec fn spares_untagged_data(before: Cartridge, written: [Allocation]) -> Bool {
  every allocation in written {
    survey.is_clear_of_data(allocation.span, before, tags_in(before))
  }
}

// Whether the piece is inside one bank, and has the bank and the alignment that it asked for.
spec fn suits_piece(place: Span, piece: Piece, bank_size: BankSize) -> Bool {
  place.size() == piece.code.bytes.size
    and place.is_in_one_bank(bank_size)
    and place.start % piece.alignment == 0
    and if piece.bank is some(bank) { place.is_in_bank(bank, bank_size) } else { true }
}

// Whether the record or the copy begins with what was replaced and has just room for any `then`
// bytes, inside one bank, which is the one that its hook asked for.
spec fn suits_change(
  place: Span,
  change: Change,
  allocation: Allocation,
  bank_size: BankSize,
) -> Bool {
  place.size() == change.code.bytes.size + (change.hook?.then.size else 0)
    and place.start == allocation.replaced_start()
    and place.end == allocation.span.end
    and place.is_in_one_bank(bank_size)
    and if change.hook?.bank is some(bank) { place.is_in_bank(bank, bank_size) } else { true }
}

// Whether each part's contents have a place that suits them, and share no byte with another's.
spec fn is_placed_as_asked(new: AddOn, installed: Installed, bank_size: BankSize) -> Bool {
  installed.contents.size == installed.allocations.size == new.parts.size
    and every i, place in installed.contents {
      (every j in 0..i { place.is_apart_from(installed.contents[j]) }) and match new.parts[i] {
        :piece(piece) => suits_piece(place, piece, bank_size)
        :change(change) => suits_change(place, change, installed.allocations[i], bank_size)
      }
    }
}

spec fn tags_in(current: Cartridge) -> List<Allocation> { survey.of(current).allocations }

spec fn all_of(name: Str, allocations: [Allocation]) -> List<Allocation> {
  allocations.filter(allocation => allocation.tag.owner == name)
}

// The tags of every other add-on.
spec fn all_but(name: Str, allocations: [Allocation]) -> List<Allocation> {
  allocations.filter(allocation => allocation.tag.owner != name)
}

// Whether the tags that are found under this name are the ones that its install wrote. They're all
// there, they record what `original` had, and nothing else overlaps their edits or hooks.
spec fn is_installed(
  name: Str,
  written: [Allocation],
  original: Cartridge,
  current: Cartridge,
) -> Bool {
  found = tags_in(current)
  not written.is_empty()
    and damage.are_complete(written)
    and is_permutation(all_of(name, found), written)
    and not has_clash(name, found)
    and every allocation in written { remembers(allocation, original, current) }
}

// Whether the hook's bytes are in the game, or else at the start of the next newer copy.
spec fn has_hook(
  current: Cartridge,
  change: Change,
  hook: Allocation,
  contents: [Span],
  found: [Allocation],
) -> Bool {
  every at: Int {
    if level_of(hook).begins_at(at, found) {
      writer.has_code(current.game, at, change.code, contents, current.bank_size)
    }
  }
}

// `found` has the tags that make up the chains.
spec fn has_hooks(
  current: Cartridge,
  new: AddOn,
  installed: Installed,
  found: [Allocation],
) -> Bool {
  installed.allocations.size == new.parts.size and every i, part in new.parts {
    if part is :change(change) and change.hook is not none {
      has_hook(current, change, installed.allocations[i], installed.contents, found)
    }
  }
}

// Whether the hook has the place of the old version's in its chain, or else is the newest.
spec fn keeps_place(hook: Allocation, former: [Allocation], others: [Allocation]) -> Bool {
  if (any was in former { was.is_chained_with(hook) }) {
    any was in former { was.is_chained_with(hook) and was.rank() == hook.rank() }
  } else {
    level_of(hook).is_top(others)
  }
}

// Whether each chain that these parts would hook is whole.
spec fn chains_are_whole(parts: [Part], current: Cartridge, hooks: Chains) -> Bool {
  every part in parts {
    if part is :change(change) and change.hook is not none {
      damage.chain_is_whole(current, change.site(), hooks)
    }
  }
}

// Whether none of the `others` has taken the place of a former hook.
spec fn are_vacant(former: [Allocation], others: [Allocation]) -> Bool {
  every was in former {
    was.is_well_formed() and every other in others {
      not (was.is_chained_with(other) and was.rank() == other.rank())
    }
  }
}

// Whether these could be all of the tags of an earlier version.
spec fn are_of_one_version(former: [Allocation], name: Str) -> Bool {
  opaque

  damage.are_complete(former)
    and survey.are_in_order(former)
    and every was in former { was.is_well_formed() and was.tag.owner == name }
}

// Whether the new part with this tag's number has its kind and size, and would suit its place.
spec fn has_match(was: Allocation, new: AddOn, bank_size: BankSize) -> Bool {
  part = new.parts.get(was.tag.number) else return false
  match part {
    :piece(piece) => was.tag.kind() == :piece and suits_piece(was.body(), piece, bank_size)
    :change(change) => was.tag.kind() == change.kind()
      and was.tag.length == change.body_size()
      and if change.hook?.bank is some(bank) { was.span.is_in_bank(bank, bank_size) } else { true }
  }
}

// Whether the two versions' parts all match, and each old place is free.
spec fn can_stay(new: AddOn, former: [Allocation], holes: [Area], bank_size: BankSize) -> Bool {
  opaque

  former.size == new.parts.size and every was in former {
    has_match(was, new, bank_size) and any hole in holes { was.span.is_within(hole.span) }
  }
}

// Whether each new part is just where the old one with its number was.
spec fn stays(written: [Allocation], former: [Allocation]) -> Bool {
  every was in former { written.get(was.tag.number)?.span == was.span }
}

// Whether each byte of the add-on is as it was before its install, and no other byte has changed.
spec fn gives_back(
  written: [Allocation],
  original: Cartridge,
  current: Cartridge,
  restored: Cartridge,
) -> Bool {
  current.has_layout_of(original)
    and restored.has_layout_of(original)
    and every at in 0..original.game.size {
      is_owned = any allocation in written { allocation.owns(at) }
      restored.game[at] == if is_owned { original.game[at] } else { current.game[at] }
    }
}

// Whether these tags have been added to those that are found, and cover all that has changed. Each
// hook among them has a place of its own in its chain, and keeps what was in its place.
spec fn is_addition(name: Str, written: [Allocation], before: Cartridge, after: Cartridge) -> Bool {
  others = tags_in(before)
  found = tags_in(after)
  are_laid_out(found, after)
    and all_but(name, found) == others
    and is_installed(name, written, before, after)
    and changes_only(before, after, written, others)
    and have_own_sites(written)
    and every hook in written {
      if hook.is_hook() { has_joined(hook, others, before, after) }
    }
}

// On an upgrade, `former` has the old version's tags, so that its parts can stay where they are,
// and its hooks keep their places in their chains.
pub fn install(before: Cartridge, new: AddOn, former: [Allocation] = []) -> Installed
    fails CannotInstall {
  proved require new.is_well_formed() and are_vacant(former, tags_in(before))
  proved require are_of_one_version(former, new.name)

  // Where it may write.
  claim if succeeds { changes_only_its_own(before, result.cartridge, new) }
  claim if succeeds { spares_untagged_data(before, result.allocations) }
  claim if succeeds { leaves_alone(before, result.cartridge, tags_in(before)) }

  // What it writes, and that each `was` was met.
  claim if succeeds { is_placed_as_asked(new, result, before.bank_size) }
  claim if succeeds { has_add_on(result.cartridge, new, result.contents) }

  claim if succeeds { has_hooks(result.cartridge, new, result, tags_in(before)) }

  claim if succeeds {
    every part in new.parts {
      if part is :change(change) {
        conflicts.suits(change, before.game, chains.of(tags_in(before)))
      }
    }
  }

  // Each hook joins a chain that's undamaged, and is the newest or has its old version's place.
  claim if succeeds {
    chains_are_whole(new.parts, before, chains.of(tags_in(before)))
  }

  claim if succeeds {
    every hook in result.allocations {
      if hook.is_hook() { keeps_place(hook, former, tags_in(before)) }
    }
  }

  // If everything can stay where the old version was, it does.
  claim if can_stay(new, former, survey.of(before).holes, before.bank_size) {
    if succeeds { stays(result.allocations, former) } else { never fails :no_room(_) }
  }

  // Each part has a tag.
  claim if succeeds {
    result.allocations.size == new.parts.size and every i, allocation in result.allocations {
      is_tag_for(allocation, new, i, result.contents)
    }
  }

  // A later run finds those tags and all the earlier ones, and can take the add-on out again.
  claim if succeeds {
    is_addition(new.name, result.allocations, before, result.cartridge)
  }

  claim if succeeds { remove(result.cartridge, new.name) == before }

  found = survey.of(before)
  if found.owned_by(new.name).first() is some(existing) {
    fail :already_installed(existing.tag.version)
  }

  hooks = chains.of(found.allocations)
  broken = damage_in_the_way(new.parts, before, found, hooks)
  if not broken.is_empty() { fail :damaged(broken) }

  conflicting = conflicts.find(new.parts, before, found, hooks)
  if not conflicting.is_empty() { fail :conflicts(conflicting) }

  former_hooks = chains.of(former)
  positions = new.parts.map(part => position_for(part, hooks, former_hooks))
  requests = requests_for(new)
  places = former_places(new, former, found.holes, before.bank_size)
    else (allocate.place(requests, found.holes, before.bank_size) catch e {
      prove not can_stay(new, former, found.holes, before.bank_size)
      fail CannotInstall.no_room(e)
    })

  prove allocate.are_places_for(requests, places, found.holes, before.bank_size)

  spec others = found.allocations
  prove can_be_written(new, places, positions, before, others)
  proof have_room(new, places, positions, before, others)
  installed = write_add_on(before, new, places, positions)

  // The places were free and the edits had no conflict, so none of the new bytes is another's.
  spec after = installed.cartridge
  spec written = installed.allocations
  proof is_written(new, places, positions, before, others, installed)
  prove changes_only_its_own(before, after, new) by {
    stays_in_bounds(new, places, positions, before, after)
  }

  prove if can_stay(new, former, found.holes, before.bank_size) { stays(written, former) }

  prove is_placed_as_asked(new, installed, before.bank_size) by {
    prove every i, place in installed.contents { place.is_in_one_bank(before.bank_size) } by {
      stays_in_bank(place, places[i].span, before.bank_size)
    }
  }

  prove every hook in written {
    if hook.is_hook() { keeps_place(hook, former, others) }
  } by {
    keep_places(new, places, positions, before, former, others, installed)
  }

  prove every place in places { survey.is_clear_of_data(place.span, before, others) } by {
    survey.is_clear_within(place, found.holes, before, others)
  }

  // The other add-ons' bytes are untouched, so their tags are still valid.
  prove every other in others { other.is_valid_in(after) } by {
    survey.stays_valid(other, before, after)
  }

  // Untagged data may hold most of a tag, which the new bytes would complete. It would then hide
  // the real tag that it ran into.
  var expected = found.allocations + installed.allocations
  expected.sort_by_int(allocation => allocation.span.start)
  proof are_merged(expected, others, written, new.name)
  if survey.find_false_tag(installed.cartridge, expected) is not none { fail :would_be_misread }

  // Undoing it gives `before`, which had no false tag, so the removal can't be refused.
  prove tags_in(after) == expected
  prove is_installed(new.name, written, before, after) by {
    has_no_clash(new.name, expected, written, others)
  }

  prove is_addition(new.name, written, before, after)
  proof is_undone(new.name, written, before, after)
  prove undo(after, all_of(new.name, expected), chains.of(others)) == before
  prove not would_complete_tag(after, new.name)
  installed
}

// Any add-on's lost tags, or else the damage in the chains that these parts would hook.
fn damage_in_the_way(
  parts: [Part],
  current: Cartridge,
  found: Survey,
  hooks: Chains,
) -> List<Damage> {
  proved require every part in parts { part.is_well_formed() }
  proved require hooks.among == found.allocations
  proved require every allocation in found.allocations { allocation.belongs_in(current) }
  claim if result.is_empty() { chains_are_whole(parts, current, hooks) }

  lost = damage.lost_tags(found)
  if not lost.is_empty() { return lost }

  var broken = List<Damage>()
  for i, part in parts {
    invariant if broken.is_empty() { chains_are_whole(parts[..i], current, hooks) }

    if part is :change(change) and change.hook is not none {
      broken.append(damage.in_chain(current, change.site(), hooks))
    }
  }

  broken
}

// The old version's places, in the order of the new one's parts, if they can all stay there.
fn former_places(
  new: AddOn,
  former: [Allocation],
  holes: [Area],
  bank_size: BankSize,
) -> List<Area>? {
  proved require are_of_one_version(former, new.name) and cartridge.are_in_order(holes)
  proved require every hole in holes { hole.span.is_in_one_bank(bank_size) }
  claim if result is some(places) {
    allocate.are_places_for(requests_for(new), places, holes, bank_size)
  }

  claim (result is not none) == can_stay(new, former, holes, bank_size)
  claim if result is some(places) {
    every was in former { places.get(was.tag.number)?.span == was.span }
  }

  if former.size != new.parts.size { return none }
  var in_order = copy former
  in_order.sort_by_int(was => was.tag.number)
  proof are_numbered(in_order, former)

  var places = List<Area>()
  for number, part in new.parts {
    was = in_order[number]
    if was.tag.kind() != part.kind() { return none }
    places.push(try allocate.place_at(request_for(new.name, part), was.span, holes, bank_size))
  }

  places
}

fn position_for(part: Part, hooks: Chains, former: Chains) -> Position? fails CannotInstall {
  proved require are_vacant(former.among, hooks.among)
  claim never fails :no_room(_)
  claim if succeeds { is_position_for(result, part, hooks.among) }
  claim if succeeds { has_right_rank(result, part, former.among, hooks.among) }

  :change(change) = part else return none
  site = change.site()
  if change.hook is none { return Position { home: site, rank: none } }
  rank = former.at(site).first()?.rank() else hooks.next_rank(site) else fail :chain_full(site)

  // The chain isn't damaged, so no two of its hooks have one rank, and there's just one home.
  Position { home: hooks.homes_for(site, rank)[0], rank }
}

// The new version may use the old one's space and edit the same bytes.
pub fn upgrade(before: Cartridge, new: AddOn) -> Installed fails CannotInstall {
  proved require new.is_well_formed()
  claim if succeeds {
    result == install(remove(before, new.name), new, survey.of(before).owned_by(new.name))
  }

  claim if succeeds { spares_untagged_data(before, result.allocations) }

  // Its chains were undamaged even before the old version came out, which can write over damage.
  claim if succeeds {
    chains_are_whole(new.parts, before, chains.of(tags_in(before)))
  }

  // It's never refused for room, and nothing moves, if everything can stay where it is.
  spec old_tags = survey.of(before).owned_by(new.name)
  claim if remove(before, new.name) returns emptied
      and can_stay(new, old_tags, survey.of(emptied).holes, before.bank_size) {
    if succeeds { stays(result.allocations, old_tags) } else { never fails :no_room(_) }
  }

  found = survey.of(before)
  former = found.owned_by(new.name)
  if former.first() is some(existing) and existing.tag.version > new.version {
    fail :newer_installed(existing.tag.version)
  }

  without_old = remove(before, new.name) catch e {
    fail match e {
      :not_installed => CannotInstall.nothing_to_upgrade
      :damaged(listed) => CannotInstall.damaged(listed)
      :would_complete_tag(at) => CannotInstall.would_complete_tag(at)
    }
  }

  // Undoing a hook writes over the next newer copy's checksum, so `install` can't see damage there.
  broken = damage_in_the_way(new.parts, before, found, chains.of(found.allocations))
  if not broken.is_empty() { fail :damaged(broken) }

  prove are_vacant(former, all_but(new.name, tags_in(before)))
  installed = install(without_old, new, former)
  prove every allocation in installed.allocations {
    survey.is_clear_of_data(allocation.span, before, tags_in(before))
  } by {
    was_clear_before(allocation.span, before, without_old, new.name)
  }

  installed
}

fn requests_for(new: AddOn) -> List<Request> { new.parts.map(part => request_for(new.name, part)) }

pub fn request_for(owner: tag.Name, part: Part) -> Request {
  Request {
    tag_size: tag.size_for(owner, part.kind()),
    body_size: part.body_size(),
    alignment: part.alignment(),
    bank: part.bank(),
  }
}

// Whether undoing the add-on would leave a valid tag that isn't any other add-on's.
spec fn would_complete_tag(before: Cartridge, name: Str) -> Bool {
  found = tags_in(before)
  if not are_laid_out(found, before) { return false }
  after = undo(before, all_of(name, found), chains.of(all_but(name, found)))
  not survey.misses_none(all_but(name, found), after, after.game.size)
}

// Whether the add-on is undamaged, and no other add-on has edited any of the same bytes.
spec fn is_sound(current: Cartridge, name: Str) -> Bool {
  found = tags_in(current)
  are_laid_out(found, current)
    and damage.is_undamaged(current, all_of(name, found), chains.of(all_but(name, found)))
    and not has_clash(name, found)
}

// Whether all that the add-on's tags record has been put back, nothing else has changed, and just
// the other add-ons' tags are found afterward.
spec fn is_removal(name: Str, before: Cartridge, after: Cartridge) -> Bool {
  found = tags_in(before)
  owned = all_of(name, found)
  others = all_but(name, found)
  are_laid_out(found, before)
    and changes_only(before, after, owned, others)
    and puts_back(before, after, owned, others)
    and tags_in(after) == others
}

// Refuses a damaged add-on, since removing it would lose somebody's change, or leave part of it.
pub fn remove(before: Cartridge, name: Str) -> Cartridge fails CannotRemove {
  claim never panics
  claim terminates
  claim if succeeds { is_removal(name, before, result) }

  // Whatever made the image, the other add-ons keep every byte.
  claim if succeeds { leaves_alone(before, result, all_but(name, tags_in(before))) }

  claim if succeeds { is_sound(before, name) }

  claim (fails :not_installed) == survey.of(before).owned_by(name).is_empty()
  claim if fails :would_complete_tag(_) { would_complete_tag(before, name) }
  claim if fails :damaged(_) { not is_sound(before, name) }

  removed = remove_remains(before, name)
  if not removed.damage.is_empty() { fail :damaged(removed.damage) }
  proof spares_others(name, before, removed.cartridge)
  removed.cartridge
}

pub data Removed { cartridge: Cartridge, damage: List<Damage> }

// Removes what can be found of an add-on. An edit or a hook stays if the bytes that it replaced are
// lost.
pub fn remove_remains(before: Cartridge, name: Str) -> Removed fails CannotRemove {
  claim never panics
  claim terminates
  claim if succeeds { is_removal(name, before, result.cartridge) }

  // Even by force, it keeps every other add-on's tags, pieces and `then` bytes, damaged or not.
  claim if succeeds {
    every other in all_but(name, tags_in(before)) { keeps_tagged(other, before, result.cartridge) }
  }

  claim if succeeds { result.damage.is_empty() == is_sound(before, name) }

  claim (fails :not_installed) == survey.of(before).owned_by(name).is_empty()
  claim if fails :would_complete_tag(_) { would_complete_tag(before, name) }
  claim never fails :damaged(_)

  found = survey.of(before)
  owned = found.owned_by(name)
  prove owned == all_of(name, found.allocations)
  if owned.is_empty() { fail :not_installed }

  others = found.allocations.filter(allocation => allocation.tag.owner != name)
  hooks = chains.of(others)
  after = undo(before, owned, hooks)

  // Untagged data may hold most of a tag, which the filler that's been put back would complete.
  prove every other in others { keeps_tagged(other, before, after) } by {
    spares_tagged(other, owned, others, before, after)
  }

  prove every other in others { other.is_valid_in(after) } by {
    survey.stays_valid(other, before, after)
  }

  if survey.find_false_tag(after, others) is some(stray) {
    fail :would_complete_tag(stray.span.start)
  }

  clashing = damage.from_clashes(clashes.of_add_on(name, found.allocations))
  Removed { cartridge: after, damage: damage.in_add_on(before, owned, hooks) + clashing }
}
