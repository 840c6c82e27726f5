// The steps of an install and an upgrade: check, choose where everything goes, write and read back.
part of patch

fn remove_old_version(before: Cartridge, name: Str) -> Cartridge fails CannotInstall {
  remove(before, name) catch e {
    fail match e {
      :not_installed => CannotInstall.nothing_to_upgrade
      :damaged(listed) => CannotInstall.damaged(listed)
      :would_complete_tag(at) => CannotInstall.would_complete_tag(at)
    }
  }
}

// Refuses if any add-on has lost a tag, or else if a chain that `new` would hook is damaged.
fn check_damage(new: AddOn, current: Cartridge, found: Survey, hooks: Chains) fails CannotInstall {
  proved require new.is_well_formed() and hooks.among == found.allocations
  proved require every allocation in found.allocations { allocation.belongs_in(current) }
  claim if succeeds { chains_are_whole(new.parts, current, hooks) }
  claim never fails :no_room(_)

  lost = damage.lost_tags(found)
  if not lost.is_empty() { fail :damaged(lost) }

  var broken = List<Damage>()
  for i, part in new.parts {
    invariant if broken.is_empty() { chains_are_whole(new.parts[..i], current, hooks) }

    if part is :change(change) and change.hook is not none {
      broken.append(damage.in_chain(current, change.site(), hooks))
    }
  }

  if not broken.is_empty() { fail :damaged(broken) }
}

fn check_conflicts(new: AddOn, current: Cartridge, found: Survey, hooks: Chains)
    fails CannotInstall {
  proved require new.is_well_formed()

  conflicting = conflicts.find(new.parts, current, found, hooks)
  if not conflicting.is_empty() { fail :conflicts(conflicting) }
}

// An edit goes at its site, and a hook becomes the newest in its chain.
fn new_position(part: Part, hooks: Chains) -> Position? fails CannotInstall {
  claim if succeeds { is_position_for(result, part, hooks.among) }
  claim if succeeds { gives_due_rank(result, part, [], hooks.among) }
  claim never fails :no_room(_)

  :change(change) = part else return none
  site = change.site()
  if change.hook is none { return Position { home: site, rank: none } }
  position_at(site, hooks.next_rank(site) else fail :chain_full(site), hooks)
}

// A hook keeps the rank that the old version had in its chain. Any other part is like a new one.
fn upgrade_positions(new: AddOn, former: [Allocation], hooks: Chains) -> List<Position?>
    fails CannotInstall {
  proved require are_vacant(former, hooks.among)
  claim if succeeds {
    result.size == new.parts.size and every i, part in new.parts {
      is_position_for(result[i], part, hooks.among)
        and gives_due_rank(result[i], part, former, hooks.among)
    }
  }

  claim never fails :no_room(_)

  former_hooks = chains.of(former)
  new.parts.map(part => former_position(part, former_hooks, hooks) else new_position(part, hooks))
}

fn former_position(part: Part, former: Chains, hooks: Chains) -> Position? {
  :change(change) = part else return none
  if change.hook is none { return none }
  was = try former.at(change.site()).first()
  position_at(change.site(), was.rank(), hooks)
}

// The chain is whole, so no two of its hooks have one rank, and there's just one home.
fn position_at(site: Span, rank: u32, hooks: Chains) -> Position {
  Position { home: hooks.homes_for(site, rank)[0], rank }
}

fn new_places(new: AddOn, holes: [Area], bank_size: BankSize) -> List<Area> fails CannotInstall {
  proved require cartridge.are_apart(holes)
  proved require every hole in holes {
    hole.span.size() > 0 and hole.span.is_in_one_bank(bank_size)
  }

  claim if succeeds { are_places_for(new, result, holes, bank_size) }

  requests = new.parts.map(part => request_for(new.name, part))
  allocate.place(requests, holes, bank_size) catch e { fail CannotInstall.no_room(e) }
}

// The old version's places, in the order of the new one's parts, if they can all stay there.
fn former_places(
  new: AddOn,
  former: [Allocation],
  holes: [Area],
  bank_size: BankSize,
) -> List<Area>? {
  proved require are_of_one_version(former, new.name) and cartridge.are_in_order(holes)
  proved require every hole in holes { hole.span.is_in_one_bank(bank_size) }
  claim if result is some(places) { are_places_for(new, places, holes, bank_size) }

  claim (result is not none) == can_stay(new, former, holes, bank_size)
  claim if result is some(places) {
    every was in former { places.get(was.tag.number)?.span == was.span }
  }

  if former.size != new.parts.size { return none }
  var in_order = copy former
  in_order.sort_by_int(was => was.tag.number)
  proof are_numbered(in_order, former)

  var places = List<Area>()
  for number, part in new.parts {
    was = in_order[number]
    if was.tag.kind() != part.kind() { return none }
    places.push(try allocate.place_at(request_for(new.name, part), was.span, holes, bank_size))
  }

  places
}

pub fn request_for(owner: tag.Name, part: Part) -> Request {
  Request {
    tag_size: tag.size_for(owner, part.kind()),
    body_size: part.body_size(),
    alignment: part.alignment(),
    bank: part.bank(),
  }
}

fn write_and_read_back(
  new: AddOn,
  places: [Area],
  positions: [Position?],
  before: Cartridge,
  take found: Survey,
) -> Installed fails CannotInstall {
  proved require is_survey_of(found, before) and is_allowed(new, before)
  proved require are_places_for(new, places, found.holes, before.bank_size)
  proved require positions.size == new.parts.size
    and every i, part in new.parts { is_position_for(positions[i], part, found.allocations) }

  claim if succeeds { writer.is_result(result, before, new, places, positions) }
  claim if succeeds { is_install(new, before, result) }
  claim never fails :no_room(_)

  proof are_free(new, places, positions, before, found)
  installed = write_add_on(before, new, places, positions)

  // Untagged data may hold most of a tag, which the new bytes would complete. It would then hide
  // the real tag that it ran into.
  var expected = found.allocations + installed.allocations
  expected.sort_by_int(allocation => allocation.span.start)
  proof are_all_valid(expected, new, places, positions, before, installed)
  if survey.find_accidental_tag(installed.cartridge, expected) is not none {
    fail :would_be_misread
  }

  proof keeps_promises(expected, new, places, positions, before, installed)
  installed
}
