// Why an install or a removal keeps every chain whole.
part of patch

// Whether nothing clashes, no add-on is in a chain twice, and each hook has what it replaced.
spec fn are_tidy(found: [Allocation], current: Cartridge) -> Bool {
  are_laid_out(found, current)
    and (every hook in found { not hook.is_hook() or damage.record_is_intact(current, hook) })
    and every a in found {
      every b in found {
        not are_clashing(a, b)
          and (a == b or not a.is_chained_with(b) or a.tag.owner != b.tag.owner)
      }
    }
}

spec fn are_same_bytes(a: [u8], a_start: Int, b: [u8], b_start: Int, size: Int) -> Bool {
  0 <= size
    and 0 <= a_start <= a.size - size
    and 0 <= b_start <= b.size - size
    and a[a_start..a_start + size] == b[b_start..b_start + size]
}

// Whether the bytes at this level are the same afterward, wherever they belong by then.
spec fn carries(level: Level, before: Cartridge, after: Cartridge) -> Bool {
  every to: Int {
    if level.begins_at(to, tags_in(after)) {
      any from: Int {
        level.begins_at(from, tags_in(before))
          and are_same_bytes(before.game, from, after.game, to, level.size)
      }
    }
  }
}

// Whether it's the level of the game's own bytes under one of the `hooks`, or that of a hook that
// stays.
spec fn lasts(level: Level, hooks: [Allocation], staying: [Allocation]) -> Bool {
  (any hook in hooks { hook.is_hook_at(level.start, level.size) })
    and (level.rank == -1 or any hook in staying { hook.is_hook() and level_of(hook) == level })
}

// Unless one of an add-on's hooks is just above the level, the add-on has no bearing on it.
proof fn is_out_of_reach(
  level: Level,
  to: Int,
  name: Str,
  found: [Allocation],
  current: Cartridge,
) {
  spec owned = all_of(name, found)
  spec others = all_but(name, found)

  require are_tidy(found, current), lasts(level, found, others)
  require every hook in owned { not level.is_held_by(hook, found) }
  require level.begins_at(to, found) or level.begins_at(to, others)

  claim level.begins_at(to, found) and level.begins_at(to, others)
  claim every at in to..to + level.size {
    every a in owned { not a.span.has(at) and not restore.home_has(a, others, at) }
  }

  if owned.first_where(hook => hook.is_hook_at(level.start, level.size)) is some(mine) {
    prove every a in found {
      not a.is_hook_at(level.start, level.size) or a == mine or others.has(a)
    }

    prove level.rank != mine.rank()

    // Another hook is between the two.
    prove any between in others {
      between.is_hook_at(level.start, level.size)
        and min(level.rank, mine.rank()) < between.rank() <= max(level.rank, mine.rank())
        and between.rank() != mine.rank()
    }

    prove level.is_top(found) == level.is_top(others)
    prove every a in others { level.is_held_by(a, found) == level.is_held_by(a, others) }
    prove not (level.is_top(others) and level_of(mine).is_top(others))
    prove every a in others {
      not (level.is_held_by(a, others) and level_of(mine).is_held_by(a, others))
    }
  } else {
    prove every a in found { not a.is_hook_at(level.start, level.size) or others.has(a) }
    prove level.is_top(found) == level.is_top(others)
    prove every a in others { level.is_held_by(a, found) == level.is_held_by(a, others) }
  }

  prove level.begins_at(to, found) and level.begins_at(to, others)
  prove every a in owned {
    a.is_hook_at(level.start, level.size)
      or every at in level.start..level.start + level.size { not a.owns(at) }
  }
}

// If the hook above the level leaves, it hands those bytes on. Otherwise nothing touches them.
proof fn removal_carries_to(level: Level, to: Int, name: Str, before: Cartridge, after: Cartridge) {
  spec found = tags_in(before)
  spec owned = all_of(name, found)
  spec others = all_but(name, found)

  require is_removal(name, before, after), are_tidy(found, before)
  require lasts(level, found, others), level.begins_at(to, others)

  claim any from: Int {
    level.begins_at(from, found) and are_same_bytes(before.game, from, after.game, to, level.size)
  }

  prove 0 <= to <= before.game.size - level.size and level.size > 0
  if owned.first_where(hook => level.is_held_by(hook, found)) is some(leaving) {
    from = leaving.replaced_start()
    prove level.begins_at(from, found)
    prove level_of(leaving).begins_at(to, others)
    prove every at in to..to + level.size { after.game[at] == before.game[from + at - to] } by {
      hands_on(leaving, to, at, name, before, after)
    }

    prove are_same_bytes(before.game, from, after.game, to, level.size)
  } else {
    is_out_of_reach(level, to, name, found, before)

    prove every at in to..to + level.size { after.game[at] == before.game[at] }
    prove are_same_bytes(before.game, to, after.game, to, level.size)
  }
}

// Only one of an add-on's parts has a record of any byte that a hook of it wrote.
proof fn hands_on(
  leaving: Allocation,
  to: Int,
  at: Int,
  name: Str,
  before: Cartridge,
  after: Cartridge,
) {
  spec found = tags_in(before)
  spec others = all_but(name, found)
  spec level = level_of(leaving)

  require is_removal(name, before, after), are_tidy(found, before)
  require all_of(name, found).has(leaving), leaving.is_hook(), level.begins_at(to, others)
  require to - (if level.is_top(others) { 0 } else { tag.seal_size }) <= at < to + level.size

  claim after.game[at] == before.game[leaving.replaced_start() + at - to]

  prove restore.home_has(leaving, others, at)
  prove every a in all_of(name, found) {
    not a.span.has(at) and (a == leaving or not restore.home_has(a, others, at))
  }

  prove restore.records(before, leaving, others, at, after.game[at])
}

proof fn removal_carries(level: Level, name: Str, before: Cartridge, after: Cartridge) {
  require is_removal(name, before, after), are_tidy(tags_in(before), before)
  require lasts(level, tags_in(before), tags_in(after))
  claim carries(level, before, after)

  prove every to: Int {
    if level.begins_at(to, tags_in(after)) {
      any from: Int {
        level.begins_at(from, tags_in(before))
          and are_same_bytes(before.game, from, after.game, to, level.size)
      }
    }
  } by {
    removal_carries_to(level, to, name, before, after)
  }
}

// A slot is either left alone, or gets the whole of the leaving hook's.
proof fn removal_keeps_seal(hook: Allocation, name: Str, before: Cartridge, after: Cartridge) {
  spec found = tags_in(before)
  spec owned = all_of(name, found)
  spec others = all_but(name, found)

  require is_removal(name, before, after), are_tidy(found, before)
  require others.has(hook), hook.is_hook()

  claim damage.record_is_intact(after, hook)

  size = hook.tag.site_length()
  hook_end = level_of(hook).start + size
  if owned.first_where(a => a.is_hook() and level_of(a).is_held_by(hook, others)) is some(leaving) {
    prove every at in hook.body_start()..hook.slot_end() {
      after.game[at] == before.game[leaving.replaced_start() + at - hook.replaced_start()]
    } by {
      hands_on(leaving, hook.replaced_start(), at, name, before, after)
    }

    stays_sealed(before.game, leaving.slot_end(), after.game, hook.slot_end(), size, hook_end)
  } else {
    prove every at in hook.body_start()..hook.slot_end() { after.game[at] == before.game[at] }
    stays_sealed(before.game, hook.slot_end(), after.game, hook.slot_end(), size, hook_end)
  }
}

proof fn stays_sealed(a: [u8], a_end: Int, b: [u8], b_end: Int, size: Int, hook_end: Int) {
  require tag.is_sealed(a, a_end, size, hook_end), size + tag.seal_size <= b_end <= b.size
  require every at in b_end - size - tag.seal_size..b_end { b[at] == a[at - b_end + a_end] }
  claim tag.is_sealed(b, b_end, size, hook_end)
}

proof fn removal_is_tidy(name: Str, before: Cartridge, after: Cartridge) {
  require is_removal(name, before, after), are_tidy(tags_in(before), before)
  claim are_tidy(tags_in(after), after)

  prove every hook in tags_in(after) {
    if hook.is_hook() { damage.record_is_intact(after, hook) }
  } by {
    removal_keeps_seal(hook, name, before, after)
  }
}

// Which tags are found after an install.
proof fn are_added(name: Str, written: [Allocation], before: Cartridge, after: Cartridge) {
  require is_addition(name, written, before, after)
  claim every a in tags_in(after) {
    if a.tag.owner == name { written.has(a) } else { tags_in(before).has(a) }
  }

  claim every a in written { a.tag.owner == name and tags_in(after).has(a) }
  claim every a in tags_in(before) { a.tag.owner != name and tags_in(after).has(a) }
  claim are_laid_out(tags_in(before), before)
}

// A slot is either left alone, or gets the new hook's bytes and their seal.
proof fn addition_keeps_seal(
  hook: Allocation,
  name: Str,
  written: [Allocation],
  before: Cartridge,
  after: Cartridge,
) {
  spec others = tags_in(before)

  require is_addition(name, written, before, after), are_tidy(others, before)
  require others.has(hook), hook.is_hook()

  claim damage.record_is_intact(after, hook)

  are_added(name, written, before, after)
  if written.first_where(a => a.is_hook() and level_of(a).is_held_by(hook, others)) is some(added) {
    prove every home: Span {
      if has_joined_at(added, home, others, before, after) { damage.record_is_intact(after, hook) }
    }
  } else {
    size = hook.tag.site_length()
    prove every at in hook.body_start()..hook.slot_end() { after.game[at] == before.game[at] }
    stays_sealed(
      before.game,
      hook.slot_end(),
      after.game,
      hook.slot_end(),
      size,
      level_of(hook).start + size,
    )
  }
}

proof fn addition_is_tidy(name: Str, written: [Allocation], before: Cartridge, after: Cartridge) {
  require is_addition(name, written, before, after), are_tidy(tags_in(before), before)
  claim are_tidy(tags_in(after), after)

  are_added(name, written, before, after)
  prove every hook in tags_in(before) {
    if hook.is_hook() { damage.record_is_intact(after, hook) }
  } by {
    addition_keeps_seal(hook, name, written, before, after)
  }

  prove every hook in written {
    if hook.is_hook() { damage.record_is_intact(after, hook) }
  }
}

proof fn takes_over(
  level: Level,
  added: Allocation,
  home: Span,
  others: [Allocation],
  before: Cartridge,
  after: Cartridge,
) {
  require has_joined_at(added, home, others, before, after), level.is_held_by(added, others)
  require are_laid_out(others, before)
  claim any from: Int {
    level.begins_at(from, others)
      and are_same_bytes(before.game, from, after.game, added.replaced_start(), level.size)
  }

  from = home.end - level.size
  prove every a in others { level.is_below(a) == level_of(added).is_below(a) }
  prove level.begins_at(from, others)
}

// If a new hook is just above the level, its copy has those bytes. Otherwise nothing touches them.
proof fn addition_carries_to(
  level: Level,
  to: Int,
  name: Str,
  written: [Allocation],
  before: Cartridge,
  after: Cartridge,
) {
  spec found = tags_in(after)
  spec others = tags_in(before)

  require is_addition(name, written, before, after), are_tidy(found, after)
  require lasts(level, found, others), level.begins_at(to, found)

  claim any from: Int {
    level.begins_at(from, others) and are_same_bytes(before.game, from, after.game, to, level.size)
  }

  are_added(name, written, before, after)
  prove 0 <= to <= before.game.size - level.size and level.size > 0
  if written.first_where(hook => level.is_held_by(hook, found)) is some(added) {
    prove to == added.replaced_start()
    prove every home: Span {
      if has_joined_at(added, home, others, before, after) {
        any from: Int {
          level.begins_at(from, others)
            and are_same_bytes(before.game, from, after.game, to, level.size)
        }
      }
    } by {
      takes_over(level, added, home, others, before, after)
    }

    prove has_joined(added, others, before, after)
  } else {
    is_out_of_reach(level, to, name, found, after)
    prove every a in written { all_of(name, found).has(a) }

    prove every at in to..to + level.size { after.game[at] == before.game[at] }
    prove are_same_bytes(before.game, to, after.game, to, level.size)
  }
}

proof fn addition_carries(
  level: Level,
  name: Str,
  written: [Allocation],
  before: Cartridge,
  after: Cartridge,
) {
  require is_addition(name, written, before, after), are_tidy(tags_in(after), after)
  require lasts(level, tags_in(after), tags_in(before))
  claim carries(level, before, after)

  prove every to: Int {
    if level.begins_at(to, tags_in(after)) {
      any from: Int {
        level.begins_at(from, tags_in(before))
          and are_same_bytes(before.game, from, after.game, to, level.size)
      }
    }
  } by {
    addition_carries_to(level, to, name, written, before, after)
  }
}
