// What an install, an upgrade and a removal promise. The claims in patch.stet are in these terms,
// and README.md has them in a user's words.
part of patch

// --- An install ---

// All that holds once `new` has gone into `before`. On an upgrade, that's the image without the old
// version.
spec fn is_install(new: AddOn, before: Cartridge, installed: Installed) -> Bool {
  opaque

  after = installed.cartridge
  written = installed.allocations
  others = tags_in(before)

  // It was allowed.
  finds_what_it_expects(new, before)
    and chains_are_whole(new.parts, before, chains.of(others))
    // Where it may write.
    and changes_only_its_own(before, after, new)
    and spares_untagged_data(before, written)
    and leaves_alone(before, after, others)
    // What it writes.
    and is_placed_as_asked(new, installed, before.bank_size)
    and has_add_on(after, new, installed.contents)
    and has_hooks(after, new, installed, others)
    and (every i, allocation in written { is_tag_for(allocation, new, i, installed.contents) })
    // A later run finds those tags, and all the earlier ones, and can take the add-on out again.
    and is_addition(new.name, written, before, after)
    and can_come_out(new.name, before, after)
}

// Whether each edit and hook is inside the game, and finds any `was` bytes.
spec fn finds_what_it_expects(new: AddOn, before: Cartridge) -> Bool {
  every part in new.parts {
    if part is :change(change) {
      conflicts.suits(change, before.game, chains.of(tags_in(before)))
    }
  }
}

// Whether each chain that these parts would hook is whole.
spec fn chains_are_whole(parts: [Part], current: Cartridge, hooks: Chains) -> Bool {
  every part in parts {
    if part is :change(change) and change.hook is not none {
      damage.chain_is_whole(current, change.site(), hooks)
    }
  }
}

// Every byte that differs is in one of the add-on's edits or hooks, is in the slot of a hook whose
// chain it joins, or else was declared filler.
spec fn changes_only_its_own(before: Cartridge, after: Cartridge, new: AddOn) -> Bool {
  after.has_layout_of(before) and every at in 0..before.game.size {
    after.game[at] == before.game[at]
      or (any part in new.parts {
        part is :change(change)
          and (change.has(at) or any other in tags_in(before) {
            conflicts.joins(change, other) and other.slot_has(at)
          })
      })
      or any area in before.areas { area.span.has(at) and before.game[at] == area.filler }
  }
}

// Untagged data may begin or end with the filler byte, so nothing is written right beside it.
spec fn spares_untagged_data(before: Cartridge, written: [Allocation]) -> Bool {
  every allocation in written {
    survey.is_clear_of_data(allocation.span, before, tags_in(before))
  }
}

// No byte of an add-on that was there has changed, whether it's in a tag, a piece, an edit or its
// record, or a hook's `then` bytes.
spec fn leaves_alone(before: Cartridge, after: Cartridge, allocations: [Allocation]) -> Bool {
  every allocation in allocations {
    every at in 0..before.game.size {
      if allocation.has_to_itself(at) { after.game[at] == before.game[at] }
    }
  }
}

// Whether each part's contents have a place that suits them, and share no byte with another's.
spec fn is_placed_as_asked(new: AddOn, installed: Installed, bank_size: BankSize) -> Bool {
  installed.contents.size == installed.allocations.size == new.parts.size
    and every i, place in installed.contents {
      (every j in 0..i { place.is_apart_from(installed.contents[j]) }) and match new.parts[i] {
        :piece(piece) => suits_piece(place, piece, bank_size)
        :change(change) => suits_change(place, change, installed.allocations[i], bank_size)
      }
    }
}

// Whether the piece is inside one bank, and has the bank and the alignment that it asked for.
spec fn suits_piece(place: Span, piece: Piece, bank_size: BankSize) -> Bool {
  place.size() == piece.code.bytes.size
    and place.is_in_one_bank(bank_size)
    and place.start % piece.alignment == 0
    and if piece.bank is some(bank) { place.is_in_bank(bank, bank_size) } else { true }
}

// Whether the record or the copy begins with what was replaced and has just room for any `then`
// bytes, inside one bank, which is the one that its hook asked for.
spec fn suits_change(
  place: Span,
  change: Change,
  allocation: Allocation,
  bank_size: BankSize,
) -> Bool {
  place.size() == change.code.bytes.size + (change.hook?.then.size else 0)
    and place.start == allocation.replaced_start()
    and place.end == allocation.span.end
    and place.is_in_one_bank(bank_size)
    and if change.hook?.bank is some(bank) { place.is_in_bank(bank, bank_size) } else { true }
}

// `found` has the tags that make up the chains.
spec fn has_hooks(
  current: Cartridge,
  new: AddOn,
  installed: Installed,
  found: [Allocation],
) -> Bool {
  installed.allocations.size == new.parts.size and every i, part in new.parts {
    if part is :change(change) and change.hook is not none {
      has_hook(current, change, installed.allocations[i], installed.contents, found)
    }
  }
}

// Whether the hook's bytes are in the game, or else at the start of the next newer copy.
spec fn has_hook(
  current: Cartridge,
  change: Change,
  hook: Allocation,
  contents: [Span],
  found: [Allocation],
) -> Bool {
  every at: Int {
    if level_of(hook).begins_at(at, found) {
      writer.has_code(current.game, at, change.code, contents, current.bank_size)
    }
  }
}

// Whether these tags have been added to those that are found, and cover all that has changed. Each
// hook among them has a place of its own in its chain, and keeps what was in its place.
spec fn is_addition(name: Str, written: [Allocation], before: Cartridge, after: Cartridge) -> Bool {
  others = tags_in(before)
  found = tags_in(after)
  are_laid_out(found, after)
    and all_but(name, found) == others
    and is_installed(name, written, before, after)
    and changes_only(before, after, written, others)
    and have_own_sites(written)
    and every hook in written {
      if hook.is_hook() { has_joined(hook, others, before, after) }
    }
}

// Whether these tags could all be in the image at once.
spec fn are_laid_out(allocations: [Allocation], current: Cartridge) -> Bool {
  every a in allocations {
    a.belongs_in(current) and every b in allocations { a == b or a.span.is_apart_from(b.span) }
  }
}

// Whether the tags that are found under this name are the ones that its install wrote. They're all
// there, they record what `original` had, and nothing else overlaps their edits or hooks.
spec fn is_installed(
  name: Str,
  written: [Allocation],
  original: Cartridge,
  current: Cartridge,
) -> Bool {
  found = tags_in(current)
  not written.is_empty()
    and damage.are_complete(written)
    and is_permutation(all_of(name, found), written)
    and not has_clash(name, found)
    and every allocation in written { remembers(allocation, original, current) }
}

// Whether no two of the add-on's edits and hooks share a byte.
spec fn have_own_sites(written: [Allocation]) -> Bool {
  every a in written {
    every b in written { a == b or not clashes.overlap(a, b) }
  }
}

spec fn has_joined(
  hook: Allocation,
  others: [Allocation],
  before: Cartridge,
  after: Cartridge,
) -> Bool {
  any home: Span { has_joined_at(hook, home, others, before, after) }
}

// Whether the hook is at this home in a chain that has one order, and keeps what was there.
spec fn has_joined_at(
  hook: Allocation,
  home: Span,
  others: [Allocation],
  before: Cartridge,
  after: Cartridge,
) -> Bool {
  level = level_of(hook)
  hook.is_hook()
    and level.has_home(home, others)
    and clashes.has_no_tie(level.start, level.size, others)
    and (every other in others {
      not (hook.is_chained_with(other) and other.rank() == hook.rank())
    })
    and writer.is_hooked(hook, home, before, after)
}

// Whether `remove` has no reason to refuse the add-on, and can only give back `before`.
spec fn can_come_out(name: Str, before: Cartridge, after: Cartridge) -> Bool {
  not all_of(name, tags_in(after)).is_empty()
    and is_sound(after, name)
    and not would_complete_tag(after, name)
    and every restored: Cartridge {
      if is_removal(name, after, restored) { restored == before }
    }
}

// Whether each hook among them is the newest in its chain.
spec fn are_newest(written: [Allocation], others: [Allocation]) -> Bool {
  every hook in written {
    if hook.is_hook() { level_of(hook).is_top(others) }
  }
}

// --- An upgrade ---

// All that holds once `new` has replaced the old version, which left `emptied` when it came out.
spec fn is_upgrade(
  new: AddOn,
  before: Cartridge,
  emptied: Cartridge,
  installed: Installed,
) -> Bool {
  opaque

  former = survey.of(before).owned_by(new.name)
  is_install(new, emptied, installed)
    and (every hook in installed.allocations {
      if hook.is_hook() { has_due_rank(hook, former, tags_in(emptied)) }
    })
    // These hold even of the image as it was, though a removal can write over damage.
    and chains_are_whole(new.parts, before, chains.of(tags_in(before)))
    and spares_untagged_data(before, installed.allocations)
}

// Whether the hook has the rank of the old version's in its chain, or else is the newest.
spec fn has_due_rank(hook: Allocation, former: [Allocation], others: [Allocation]) -> Bool {
  if (any was in former { was.is_chained_with(hook) }) {
    any was in former { was.is_chained_with(hook) and was.rank() == hook.rank() }
  } else {
    level_of(hook).is_top(others)
  }
}

// Whether the two versions' parts all match, and each old place is free.
spec fn can_stay(new: AddOn, former: [Allocation], holes: [Area], bank_size: BankSize) -> Bool {
  opaque

  former.size == new.parts.size and every was in former {
    has_match(was, new, bank_size) and any hole in holes { was.span.is_within(hole.span) }
  }
}

// Whether the new part with this tag's number has its kind and size, and would suit its place.
spec fn has_match(was: Allocation, new: AddOn, bank_size: BankSize) -> Bool {
  part = new.parts.get(was.tag.number) else return false
  match part {
    :piece(piece) => was.tag.kind() == :piece and suits_piece(was.body(), piece, bank_size)
    :change(change) => was.tag.kind() == change.kind()
      and was.tag.length == change.body_size()
      and if change.hook?.bank is some(bank) { was.span.is_in_bank(bank, bank_size) } else { true }
  }
}

// Whether each new part is just where the old one with its number was.
spec fn stays(written: [Allocation], former: [Allocation]) -> Bool {
  every was in former { written.get(was.tag.number)?.span == was.span }
}

// --- A removal ---

// Whether all that the add-on's tags record has been put back, nothing else has changed, and just
// the other add-ons' tags are found afterward.
spec fn is_removal(name: Str, before: Cartridge, after: Cartridge) -> Bool {
  found = tags_in(before)
  owned = all_of(name, found)
  others = all_but(name, found)
  are_laid_out(found, before)
    and changes_only(before, after, owned, others)
    and puts_back(before, after, owned, others)
    and tags_in(after) == others
}

// Whether its tag and its body are as they were, apart from a hook's slot.
spec fn keeps_tagged(allocation: Allocation, before: Cartridge, after: Cartridge) -> Bool {
  every at in allocation.span.start..allocation.span.end {
    allocation.slot_has(at) or after.game.get(at) == before.game.get(at)
  }
}

// Whether the add-on is undamaged, and no other add-on has edited any of the same bytes.
spec fn is_sound(current: Cartridge, name: Str) -> Bool {
  found = tags_in(current)
  are_laid_out(found, current)
    and damage.is_undamaged(current, all_of(name, found), chains.of(all_but(name, found)))
    and not has_clash(name, found)
}

// Whether undoing the add-on would leave a valid tag that isn't any other add-on's.
spec fn would_complete_tag(before: Cartridge, name: Str) -> Bool {
  found = tags_in(before)
  if not are_laid_out(found, before) { return false }
  after = undo(before, all_of(name, found), chains.of(all_but(name, found)))
  not survey.misses_none(all_but(name, found), after, after.game.size)
}

// --- Sets of tags ---

spec fn tags_in(current: Cartridge) -> List<Allocation> { survey.of(current).allocations }

spec fn all_of(name: Str, allocations: [Allocation]) -> List<Allocation> {
  allocations.filter(allocation => allocation.tag.owner == name)
}

// The tags of every other add-on.
spec fn all_but(name: Str, allocations: [Allocation]) -> List<Allocation> {
  allocations.filter(allocation => allocation.tag.owner != name)
}
