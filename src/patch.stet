// Installs, upgrades and removes add-ons. Each returns a new cartridge, so a refusal changes
// nothing.
part patch/promises
part proofs/patch, proofs/chains, proofs/history, proofs/replay

import ./add_on { AddOn, Change, Part, Piece }
import ./allocate { Request }
import ./cartridge { Area, BankSize, Cartridge }
import ./chains { Chains, Level, level_of }
import ./clashes { are_clashing, has_clash }
import ./conflicts { Conflict }
import ./damage { Damage }
import ./more_filler
import ./restore { changes_only, puts_back, remembers, undo }
import ./span { Address, Span }
import ./survey { Allocation, Survey }
import ./tag
import ./writer { Installed, Position, has_add_on, is_tag_for, write_add_on }

pub type CannotRemove =
  | not_installed
  | damaged(List<Damage>)
  | would_complete_tag(Address)  // The data there would be a valid tag once the add-on was gone.

pub type CannotInstall =
  | already_installed(version: u16)
  | nothing_to_upgrade
  | newer_installed(version: u16)
  | damaged(List<Damage>)
  | conflicts(List<Conflict>)
  | chain_full(Span)
  | no_room(allocate.NoRoom)
  | would_be_misread
  | would_complete_tag(Address)  // The old version can't be removed.

// On an upgrade, `former` has the old version's tags, so that its parts can stay where they are,
// and its hooks keep their places in their chains.
pub fn install(before: Cartridge, new: AddOn, former: [Allocation] = []) -> Installed
    fails CannotInstall {
  proved require new.is_well_formed() and are_vacant(former, tags_in(before))
  proved require are_of_one_version(former, new.name)

  claim if succeeds { is_install(new, before, result) }

  // Each hook is the newest in its chain, or has its old version's place.
  claim if succeeds {
    every hook in result.allocations {
      if hook.is_hook() { keeps_place(hook, former, tags_in(before)) }
    }
  }

  // If everything can stay where the old version was, it does.
  claim if can_stay(new, former, survey.of(before).holes, before.bank_size) {
    if succeeds { stays(result.allocations, former) } else { never fails :no_room(_) }
  }

  claim if succeeds { remove(result.cartridge, new.name) == before }

  found = survey.of(before)
  if found.owned_by(new.name).first() is some(existing) {
    fail :already_installed(existing.tag.version)
  }

  hooks = chains.of(found.allocations)
  broken = damage_in_the_way(new.parts, before, found, hooks)
  if not broken.is_empty() { fail :damaged(broken) }

  conflicting = conflicts.find(new.parts, before, found, hooks)
  if not conflicting.is_empty() { fail :conflicts(conflicting) }

  former_hooks = chains.of(former)
  positions = new.parts.map(part => position_for(part, hooks, former_hooks))
  requests = requests_for(new)
  places = former_places(new, former, found.holes, before.bank_size)
    else (allocate.place(requests, found.holes, before.bank_size) catch e {
      prove not can_stay(new, former, found.holes, before.bank_size)
      fail CannotInstall.no_room(e)
    })

  prove allocate.are_places_for(requests, places, found.holes, before.bank_size)

  spec others = found.allocations
  prove can_be_written(new, places, positions, before, others)
  proof have_room(new, places, positions, before, others)
  installed = write_add_on(before, new, places, positions)

  // The places were free and the edits had no conflict, so none of the new bytes is another's.
  spec after = installed.cartridge
  spec written = installed.allocations
  proof is_written(new, places, positions, before, others, installed)
  prove changes_only_its_own(before, after, new) by {
    stays_in_bounds(new, places, positions, before, after)
  }

  prove if can_stay(new, former, found.holes, before.bank_size) { stays(written, former) }

  prove is_placed_as_asked(new, installed, before.bank_size) by {
    prove every i, place in installed.contents { place.is_in_one_bank(before.bank_size) } by {
      stays_in_bank(place, places[i].span, before.bank_size)
    }
  }

  prove every hook in written {
    if hook.is_hook() { keeps_place(hook, former, others) }
  } by {
    keep_places(new, places, positions, before, former, others, installed)
  }

  prove every place in places { survey.is_clear_of_data(place.span, before, others) } by {
    survey.is_clear_within(place, found.holes, before, others)
  }

  // The other add-ons' bytes are untouched, so their tags are still valid.
  prove every other in others { other.is_valid_in(after) } by {
    survey.stays_valid(other, before, after)
  }

  // Untagged data may hold most of a tag, which the new bytes would complete. It would then hide
  // the real tag that it ran into.
  var expected = found.allocations + installed.allocations
  expected.sort_by_int(allocation => allocation.span.start)
  proof are_merged(expected, others, written, new.name)
  if survey.find_false_tag(installed.cartridge, expected) is not none { fail :would_be_misread }

  // Undoing it gives `before`, which had no false tag, so the removal can't be refused.
  prove tags_in(after) == expected
  prove is_installed(new.name, written, before, after) by {
    has_no_clash(new.name, expected, written, others)
  }

  prove is_addition(new.name, written, before, after)
  proof is_undone(new.name, written, before, after)
  prove undo(after, all_of(new.name, expected), chains.of(others)) == before
  prove not would_complete_tag(after, new.name)
  installed
}

// Any add-on's lost tags, or else the damage in the chains that these parts would hook.
fn damage_in_the_way(
  parts: [Part],
  current: Cartridge,
  found: Survey,
  hooks: Chains,
) -> List<Damage> {
  proved require every part in parts { part.is_well_formed() }
  proved require hooks.among == found.allocations
  proved require every allocation in found.allocations { allocation.belongs_in(current) }
  claim if result.is_empty() { chains_are_whole(parts, current, hooks) }

  lost = damage.lost_tags(found)
  if not lost.is_empty() { return lost }

  var broken = List<Damage>()
  for i, part in parts {
    invariant if broken.is_empty() { chains_are_whole(parts[..i], current, hooks) }

    if part is :change(change) and change.hook is not none {
      broken.append(damage.in_chain(current, change.site(), hooks))
    }
  }

  broken
}

// The old version's places, in the order of the new one's parts, if they can all stay there.
fn former_places(
  new: AddOn,
  former: [Allocation],
  holes: [Area],
  bank_size: BankSize,
) -> List<Area>? {
  proved require are_of_one_version(former, new.name) and cartridge.are_in_order(holes)
  proved require every hole in holes { hole.span.is_in_one_bank(bank_size) }
  claim if result is some(places) {
    allocate.are_places_for(requests_for(new), places, holes, bank_size)
  }

  claim (result is not none) == can_stay(new, former, holes, bank_size)
  claim if result is some(places) {
    every was in former { places.get(was.tag.number)?.span == was.span }
  }

  if former.size != new.parts.size { return none }
  var in_order = copy former
  in_order.sort_by_int(was => was.tag.number)
  proof are_numbered(in_order, former)

  var places = List<Area>()
  for number, part in new.parts {
    was = in_order[number]
    if was.tag.kind() != part.kind() { return none }
    places.push(try allocate.place_at(request_for(new.name, part), was.span, holes, bank_size))
  }

  places
}

fn position_for(part: Part, hooks: Chains, former: Chains) -> Position? fails CannotInstall {
  proved require are_vacant(former.among, hooks.among)
  claim never fails :no_room(_)
  claim if succeeds { is_position_for(result, part, hooks.among) }
  claim if succeeds { has_right_rank(result, part, former.among, hooks.among) }

  :change(change) = part else return none
  site = change.site()
  if change.hook is none { return Position { home: site, rank: none } }
  rank = former.at(site).first()?.rank() else hooks.next_rank(site) else fail :chain_full(site)

  // The chain isn't damaged, so no two of its hooks have one rank, and there's just one home.
  Position { home: hooks.homes_for(site, rank)[0], rank }
}

// The new version may use the old one's space and edit the same bytes.
pub fn upgrade(before: Cartridge, new: AddOn) -> Installed fails CannotInstall {
  proved require new.is_well_formed()
  claim if succeeds {
    result == install(remove(before, new.name), new, survey.of(before).owned_by(new.name))
  }

  claim if succeeds { spares_untagged_data(before, result.allocations) }

  // Its chains were undamaged even before the old version came out, which can write over damage.
  claim if succeeds {
    chains_are_whole(new.parts, before, chains.of(tags_in(before)))
  }

  // It's never refused for room, and nothing moves, if everything can stay where it is.
  spec old_tags = survey.of(before).owned_by(new.name)
  claim if remove(before, new.name) returns emptied
      and can_stay(new, old_tags, survey.of(emptied).holes, before.bank_size) {
    if succeeds { stays(result.allocations, old_tags) } else { never fails :no_room(_) }
  }

  found = survey.of(before)
  former = found.owned_by(new.name)
  if former.first() is some(existing) and existing.tag.version > new.version {
    fail :newer_installed(existing.tag.version)
  }

  without_old = remove(before, new.name) catch e {
    fail match e {
      :not_installed => CannotInstall.nothing_to_upgrade
      :damaged(listed) => CannotInstall.damaged(listed)
      :would_complete_tag(at) => CannotInstall.would_complete_tag(at)
    }
  }

  // Undoing a hook writes over the next newer copy's checksum, so `install` can't see damage there.
  broken = damage_in_the_way(new.parts, before, found, chains.of(found.allocations))
  if not broken.is_empty() { fail :damaged(broken) }

  prove are_vacant(former, all_but(new.name, tags_in(before)))
  installed = install(without_old, new, former)
  prove every allocation in installed.allocations {
    survey.is_clear_of_data(allocation.span, before, tags_in(before))
  } by {
    was_clear_before(allocation.span, before, without_old, new.name)
  }

  installed
}

fn requests_for(new: AddOn) -> List<Request> { new.parts.map(part => request_for(new.name, part)) }

pub fn request_for(owner: tag.Name, part: Part) -> Request {
  Request {
    tag_size: tag.size_for(owner, part.kind()),
    body_size: part.body_size(),
    alignment: part.alignment(),
    bank: part.bank(),
  }
}

// Refuses a damaged add-on, since removing it would lose somebody's change, or leave part of it.
pub fn remove(before: Cartridge, name: Str) -> Cartridge fails CannotRemove {
  claim never panics
  claim terminates
  claim if succeeds { is_removal(name, before, result) }

  // Whatever made the image, the other add-ons keep every byte.
  claim if succeeds { leaves_alone(before, result, all_but(name, tags_in(before))) }

  claim if succeeds { is_sound(before, name) }

  claim (fails :not_installed) == survey.of(before).owned_by(name).is_empty()
  claim if fails :would_complete_tag(_) { would_complete_tag(before, name) }
  claim if fails :damaged(_) { not is_sound(before, name) }

  removed = remove_remains(before, name)
  if not removed.damage.is_empty() { fail :damaged(removed.damage) }
  proof spares_others(name, before, removed.cartridge)
  removed.cartridge
}

pub data Removed { cartridge: Cartridge, damage: List<Damage> }

// Removes what can be found of an add-on. An edit or a hook stays if the bytes that it replaced are
// lost.
pub fn remove_remains(before: Cartridge, name: Str) -> Removed fails CannotRemove {
  claim never panics
  claim terminates
  claim if succeeds { is_removal(name, before, result.cartridge) }

  // Even by force, it keeps every other add-on's tags, pieces and `then` bytes, damaged or not.
  claim if succeeds {
    every other in all_but(name, tags_in(before)) { keeps_tagged(other, before, result.cartridge) }
  }

  claim if succeeds { result.damage.is_empty() == is_sound(before, name) }

  claim (fails :not_installed) == survey.of(before).owned_by(name).is_empty()
  claim if fails :would_complete_tag(_) { would_complete_tag(before, name) }
  claim never fails :damaged(_)

  found = survey.of(before)
  owned = found.owned_by(name)
  prove owned == all_of(name, found.allocations)
  if owned.is_empty() { fail :not_installed }

  others = found.allocations.filter(allocation => allocation.tag.owner != name)
  hooks = chains.of(others)
  after = undo(before, owned, hooks)

  // Untagged data may hold most of a tag, which the filler that's been put back would complete.
  prove every other in others { keeps_tagged(other, before, after) } by {
    spares_tagged(other, owned, others, before, after)
  }

  prove every other in others { other.is_valid_in(after) } by {
    survey.stays_valid(other, before, after)
  }

  if survey.find_false_tag(after, others) is some(stray) {
    fail :would_complete_tag(stray.span.start)
  }

  clashing = damage.from_clashes(clashes.of_add_on(name, found.allocations))
  Removed { cartridge: after, damage: damage.in_add_on(before, owned, hooks) + clashing }
}
