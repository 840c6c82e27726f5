// Installs, upgrades and removes add-ons. Each returns a new cartridge, so a refusal changes
// nothing. What they promise is defined in patch/promises.stet, and the steps of an install and an
// upgrade are in patch/steps.stet.
part patch/promises, patch/steps
part proofs/patch, proofs/chains, proofs/history, proofs/replay

import ./add_on { AddOn, Change, Part, Piece }
import ./allocate { Request }
import ./cartridge { Area, BankSize, Cartridge }
import ./chains { Chains, Level, level_of }
import ./clashes { are_clashing, has_clash }
import ./conflicts { Conflict }
import ./damage { Damage }
import ./declaration
import ./restore { changes_only, puts_back, remembers, undo }
import ./span { Address, Span }
import ./survey { Allocation, Survey }
import ./tag
import ./writer { Installed, Position, has_add_on, is_tag_for, write_add_on }

pub type CannotRemove =
  | not_installed
  | damaged(List<Damage>)
  | would_complete_tag(Address)  // The data there would be a valid tag once the add-on was gone.

pub type CannotInstall =
  | already_installed(version: u16)
  | nothing_to_upgrade
  | newer_installed(version: u16)
  | damaged(List<Damage>)
  | conflicts(List<Conflict>)
  | chain_full(Span)
  | no_room(allocate.NoRoom)
  | would_be_misread
  | would_complete_tag(Address)  // The old version can't be removed.

pub fn install(before: Cartridge, new: AddOn) -> Installed fails CannotInstall {
  proved require new.is_well_formed()
  claim if succeeds { is_install(new, before, result) }
  claim if succeeds { are_newest(result.allocations, tags_in(before)) }
  claim if succeeds { remove(result.cartridge, new.name) == before }

  found = survey.of(before)
  if found.owned_by(new.name).first() is some(existing) {
    fail :already_installed(existing.tag.version)
  }

  hooks = chains.of(found.allocations)
  check_damage(new, before, found, hooks)
  check_conflicts(new, before, found, hooks)

  positions = new.parts.map(part => new_position(part, hooks))
  places = new_places(new, found.holes, before.bank_size)
  installed = write_and_read_back(new, places, positions, before, found)
  proof ranks_are_written(new, places, positions, before, [], hooks.among, installed)
  installed
}

// Takes the old version out first, so the new one may use the same space and edit the same bytes.
pub fn upgrade(before: Cartridge, new: AddOn) -> Installed fails CannotInstall {
  proved require new.is_well_formed()
  claim if succeeds { is_upgrade(new, before, remove(before, new.name), result) }

  // It's never refused for room, and nothing moves, if everything can stay where it is.
  spec old_tags = survey.of(before).owned_by(new.name)
  claim if remove(before, new.name) returns without_old
      and can_stay(new, old_tags, survey.of(without_old).holes, before.bank_size) {
    if succeeds { stays(result.allocations, old_tags) } else { never fails :no_room(_) }
  }

  found_before = survey.of(before)
  former = found_before.owned_by(new.name)
  if former.first() is some(existing) and existing.tag.version > new.version {
    fail :newer_installed(existing.tag.version)
  }

  emptied = remove_old_version(before, new.name)
  proof has_left(new.name, former, before, emptied)

  // Undoing a hook writes over the next newer copy's checksum, which would hide damage there.
  check_damage(new, before, found_before, chains.of(found_before.allocations))

  found = survey.of(emptied)
  hooks = chains.of(found.allocations)
  check_damage(new, emptied, found, hooks)
  check_conflicts(new, emptied, found, hooks)

  positions = upgrade_positions(new, former, hooks)
  places = former_places(new, former, found.holes, before.bank_size)
    else new_places(new, found.holes, before.bank_size)
  installed = write_and_read_back(new, places, positions, emptied, found)
  proof is_upgraded(new, places, positions, before, emptied, installed)
  installed
}

// Refuses a damaged add-on, since removing it would lose somebody's change, or leave part of it.
pub fn remove(before: Cartridge, name: Str) -> Cartridge fails CannotRemove {
  claim never panics
  claim terminates
  claim if succeeds { is_removal(name, before, result) }

  // Whatever made the image, the other add-ons keep every byte.
  claim if succeeds { leaves_alone(before, result, all_but(name, tags_in(before))) }

  claim if succeeds { is_sound(before, name) }

  // Straight after an install or an upgrade, it goes ahead and gives back what that began with.
  claim every earlier: Cartridge {
    if can_come_out(name, earlier, before) { succeeds and result == earlier }
  }

  claim (fails :not_installed) == survey.of(before).owned_by(name).is_empty()
  claim if fails :would_complete_tag(_) { would_complete_tag(before, name) }
  claim if fails :damaged(_) { not is_sound(before, name) }

  removed = remove_remains(before, name)
  if not removed.damage.is_empty() { fail :damaged(removed.damage) }
  proof spares_others(name, before, removed.cartridge)
  removed.cartridge
}

pub data Removed { cartridge: Cartridge, damage: List<Damage> }

// Removes what can be found of an add-on. An edit or a hook stays if the bytes that it replaced are
// lost.
pub fn remove_remains(before: Cartridge, name: Str) -> Removed fails CannotRemove {
  claim never panics
  claim terminates
  claim if succeeds { is_removal(name, before, result.cartridge) }

  // Even by force, it keeps every other add-on's tags, pieces and `then` bytes, damaged or not.
  claim if succeeds {
    every other in all_but(name, tags_in(before)) { keeps_tagged(other, before, result.cartridge) }
  }

  claim if succeeds { result.damage.is_empty() == is_sound(before, name) }

  claim (fails :not_installed) == survey.of(before).owned_by(name).is_empty()
  claim if fails :would_complete_tag(_) { would_complete_tag(before, name) }
  claim never fails :damaged(_)

  found = survey.of(before)
  owned = found.owned_by(name)
  if owned.is_empty() { fail :not_installed }

  others = found.allocations.filter(allocation => allocation.tag.owner != name)
  hooks = chains.of(others)
  after = undo(before, owned, hooks)

  // Untagged data may hold most of a tag, which the filler that's been put back would complete.
  proof spares_tags(name, before, after)
  if survey.find_accidental_tag(after, others) is some(accidental) {
    fail :would_complete_tag(accidental.span.start)
  }

  clashing = damage.from_clashes(clashes.of_add_on(name, found.allocations))
  Removed { cartridge: after, damage: damage.in_add_on(before, owned, hooks) + clashing }
}
