// Rediscovers what's in the declared filler areas, from the image alone. The words for the parts of
// a hook, such as site and slot, are explained at the top of chains.stet.
part proofs/survey

import ./cartridge { Area, Cartridge, are_apart }
import ./span { Address, Span }
import ./tag { Name, Tag }

// Untagged data may begin or end with the filler byte, as a string ends with 00. So this many
// filler bytes on each side count as part of it.
const margin = 8

// A tag and its body.
pub data Allocation { span: Span, tag: Tag }

pub fn Allocation.body(self) -> Span { Span { start: @span.end - @tag.length, end: @span.end } }

// The bytes of the game that it changed, if it's an edit or a hook.
pub fn Allocation.site(self) -> Span? {
  start = (try @tag.site).start
  Span { start, end: start + @tag.site_length() }
}

// The start of a hook's body, which has its seal and the bytes that it replaced. This is the only
// part that another add-on may change. It's empty for a piece or an edit.
pub fn Allocation.slot(self) -> Span {
  start = @span.end - @tag.length
  Span { start, end: start + @tag.slot_length() }
}

// Where an edit or a hook keeps the bytes that it replaced.
pub fn Allocation.replaced(self) -> Span {
  end = if @is_hook() { @slot().end } else { @span.end }
  Span { start: end - @tag.site_length(), end }
}

pub fn Allocation.is_hook(self) -> Bool { @tag.link() is not none }

// A hook's place in its chain.
pub fn Allocation.rank(self) -> u32 { @tag.link()?.rank else 0 }

pub spec fn Allocation.is_hook_at(self, start: Int, size: Int) -> Bool {
  @tag.site is some(site) and site.link is some(link) and site.start == start and link.size == size
}

// Whether they're hooks with the same address and length.
pub spec fn Allocation.is_chained_with(self, other: Allocation) -> Bool {
  @tag.site is some(site) and site.link is some(link) and other.is_hook_at(site.start, link.size)
}

// Together, the three lists cover each declared byte once. Each is in order of address.
pub data Survey {
  allocations: List<Allocation> = [],
  holes: List<Area> = [],     // free space
  untagged: List<Span> = [],  // data that this tool didn't put in the filler, and its margins
}

pub spec fn Allocation.body_start(self) -> Int { @span.end - @tag.length }

pub spec fn Allocation.slot_end(self) -> Int { @body_start() + @tag.slot_length() }

pub spec fn Allocation.replaced_start(self) -> Int {
  @body_start() + if @is_hook() { tag.seal_size } else { 0 }
}

pub spec fn Allocation.slot_has(self, at: Int) -> Bool { @body_start() <= at < @slot_end() }

pub spec fn Allocation.site_has(self, at: Int) -> Bool {
  @tag.site is some(site) and site.start <= at < site.start + @tag.site_length()
}

// Whether the byte is in this allocation, or is one that its edit or hook covers.
pub spec fn Allocation.owns(self, at: Int) -> Bool { @span.has(at) or @site_has(at) }

// Whether no other add-on may change the byte. A hook shares its site and its slot with its chain.
pub spec fn Allocation.has_to_itself(self, at: Int) -> Bool {
  (@span.has(at) and not @slot_has(at)) or (@site_has(at) and not @is_hook())
}

// Whether it's the size that its tag gives, and its body has room for what it replaced.
pub spec fn Allocation.is_well_formed(self) -> Bool {
  @tag.length > 0
    and @span.size() == @tag.size() + @tag.length
    and @tag.slot_length() <= @tag.length
    and 0 < @tag.site_length() <= span.max_game_size - (@tag.site?.start else 0)
}

// Whether it's well formed, is inside one area and one bank, and records that area's filler. An
// edit or a hook has to be in the game and outside the filler.
pub spec fn Allocation.belongs_in(self, cartridge: Cartridge) -> Bool {
  @is_well_formed()
    and @span.end <= cartridge.game.size
    and @span.is_in_one_bank(cartridge.bank_size)
    and (any area in cartridge.areas { @span.is_within(area.span) and @tag.filler == area.filler })
    and if @tag.site is some(site) {
      cartridge.may_edit(site.start, site.start + @tag.site_length())
    } else {
      true
    }
}

// Whether it could be there, and the image has its tag, with the checksum for that address.
pub spec fn Allocation.is_valid_in(self, cartridge: Cartridge) -> Bool {
  @belongs_in(cartridge)
    and @tag.is_spelled_by(cartridge.game[@span.start..@span.start + @tag.size()], @span.start)
}

pub spec fn are_in_order(allocations: [Allocation]) -> Bool {
  every i in 0..allocations.size {
    every j in 0..i { allocations[j].span.end <= allocations[i].span.start }
  }
}

// Whether each valid tag below `limit` is in the list, or else begins inside one that is.
pub spec fn misses_none(allocations: [Allocation], cartridge: Cartridge, limit: Int) -> Bool {
  every valid: Allocation {
    if valid.span.start < limit and valid.is_valid_in(cartridge) {
      any found in allocations {
        found == valid or found.span.start < valid.span.start < found.span.end
      }
    }
  }
}

// Whether these are the image's real tags, in order.
pub spec fn are_the_real_tags(allocations: [Allocation], cartridge: Cartridge) -> Bool {
  (every allocation in allocations { allocation.is_valid_in(cartridge) })
    and are_in_order(allocations)
    and misses_none(allocations, cartridge, cartridge.game.size)
}

// Whether no untagged byte but filler is within 8 bytes of the place, in its bank and its area.
pub spec fn is_clear_of_data(place: Span, cartridge: Cartridge, tagged: [Allocation]) -> Bool {
  every area in cartridge.areas {
    every at in max(place.start - 8, area.span.start)..min(place.end + 8, area.span.end) {
      if area.span.has(place.start)
          and at / cartridge.bank_size == place.start / cartridge.bank_size {
        cartridge.game[at] == area.filler or any allocation in tagged { allocation.span.has(at) }
      }
    }
  }
}

// Whether it's one bank's share of an area, so that a tag which begins in it has to end in it.
spec fn is_stretch(stretch: Area, cartridge: Cartridge) -> Bool {
  stretch.span.end <= cartridge.game.size
    and stretch.span.is_in_one_bank(cartridge.bank_size)
    and (any area in cartridge.areas { stretch.is_within(area) })
    and every valid: Allocation {
      if valid.belongs_in(cartridge) and stretch.span.has(valid.span.start) {
        valid.span.end <= stretch.span.end and valid.tag.filler == stretch.filler
      }
    }
}

// Whether the hole is blank, and has only filler and tagged bytes for a margin's width on each
// side, as far as `bounds` goes.
spec fn is_free_in(hole: Area, bounds: Area, game: [u8], tagged: [Allocation]) -> Bool {
  start = max(hole.span.start - margin, bounds.span.start)
  end = min(hole.span.end + margin, bounds.span.end)
  hole.is_within(bounds)
    and hole.is_blank_in(game)
    and bounds.span.end <= game.size
    and every at in start..end {
      game[at] == bounds.filler or any allocation in tagged { allocation.span.has(at) }
    }
}

// Whether all that's been found is below `limit`, and no free byte is listed twice or is in an
// allocation.
pub spec fn Survey.is_sound_below(self, limit: Int) -> Bool {
  @has_holes_below(limit)
    and (every allocation in @allocations { allocation.span.end <= limit })
    and @allocations.size <= limit
    and are_in_order(@allocations)
    and @has_no_taken_hole()
}

// The limit on the lists' sizes shows that they can't outgrow memory.
pub spec fn Survey.has_holes_below(self, limit: Int) -> Bool {
  (every hole in @holes { hole.span.start < hole.span.end <= limit })
    and cartridge.are_in_order(@holes)
    and max(@holes.size, @untagged.size) <= limit
}

pub spec fn Survey.has_no_taken_hole(self) -> Bool {
  every hole in @holes {
    every allocation in @allocations { hole.span.is_apart_from(allocation.span) }
  }
}

pub fn of(cartridge: Cartridge) -> Survey {
  claim never panics
  claim terminates
  claim every hole in result.holes { hole.span.size() > 0 and cartridge.may_take(hole) }
  claim every hole in result.holes { is_clear_of_data(hole.span, cartridge, result.allocations) }
  claim are_apart(result.holes) and result.has_no_taken_hole()
  claim result.has_holes_below(cartridge.game.size)
  claim are_the_real_tags(result.allocations, cartridge)

  var survey = Survey {}
  for area in cartridge.areas {
    // Each bank's share of an area is read by itself, so nothing that's found crosses a boundary.
    var start = area.span.start
    while start < area.span.end {
      invariant area.span.start <= start <= area.span.end and survey.is_sound_below(start)
      invariant every hole in survey.holes { cartridge.may_take(hole) }
      invariant every allocation in survey.allocations { allocation.is_valid_in(cartridge) }

      // Each stretch is its bank's whole share of the area, so it has all data that's near a hole.
      invariant start == area.span.start
        or start == area.span.end
        or start % cartridge.bank_size == 0
      invariant every hole in survey.holes {
        is_clear_of_data(hole.span, cartridge, survey.allocations)
      }

      // No real tag has been passed so far.
      invariant misses_none(survey.allocations, cartridge, start)

      end = min(area.span.end, cartridge.bank_end(start))
      survey.read_stretch(cartridge, Area { span: Span { start, end }, filler: area.filler })
      start = end
    }
  }

  survey
}

// This steps over each real tag's body, so even a perfect forgery in there is never looked at.
fn Survey.read_stretch(edit self, cartridge: Cartridge, stretch: Area) {
  proved require is_stretch(stretch, cartridge) and @is_sound_below(stretch.span.start)
  proved require misses_none(@allocations, cartridge, stretch.span.start)
  claim @is_sound_below(stretch.span.end)
  claim misses_none(@allocations, cartridge, stretch.span.end)
  claim every allocation in @allocations {
    (old @allocations).has(allocation) or allocation.is_valid_in(cartridge)
  }

  claim every allocation in old @allocations { @allocations.has(allocation) }
  claim every hole in @holes {
    (old @holes).has(hole) or is_free_in(hole, stretch, cartridge.game, @allocations)
  }

  game = cartridge.game
  end = stretch.span.end
  var gap_start = stretch.span.start, at = stretch.span.start
  while game[at..end].find_bytes(tag.magic) is some(distance) {
    invariant stretch.span.start <= gap_start <= at <= end and @is_sound_below(gap_start)
    invariant misses_none(@allocations, cartridge, at)

    invariant every hole in @holes {
      (old @holes).has(hole) or is_free_in(hole, stretch, cartridge.game, @allocations)
    }

    // A tag is longer than a margin, so no data on its far side is near the gap.
    invariant gap_start == stretch.span.start
      or (@allocations.last() is some(previous)
        and previous.span.end == gap_start
        and previous.span.size() >= margin)

    start = at + distance
    proof none_without_magic(cartridge, at, end, start)
    if read_tag(cartridge, start, stretch) is some(allocation) {
      @read_gap(game, Span { start: gap_start, end: start }, stretch.filler)
      at = allocation.span.end
      gap_start = at
      @allocations.push(allocation)
    } else {
      at = start + 1
    }
  }

  proof none_without_magic(cartridge, at, end, end)
  @read_gap(game, Span { start: gap_start, end }, stretch.filler)
}

fn read_tag(cartridge: Cartridge, start: Address, stretch: Area) -> Allocation? {
  proved require is_stretch(stretch, cartridge) and stretch.span.has(start)
  claim if result is some(allocation) {
    allocation.span.start == start
      and allocation.span.end <= stretch.span.end
      and allocation.is_valid_in(cartridge)
  }

  claim every valid: Allocation {
    if valid.span.start == start and valid.is_valid_in(cartridge) { result == valid }
  }

  // What comes after a tag has no bearing on it.
  spec rest = cartridge.game[start..stretch.span.end]
  prove every any_tag: Tag {
    if any_tag.size() <= rest.size {
      any_tag.is_spelled_by(rest, start)
        == any_tag.is_spelled_by(cartridge.game[start..start + any_tag.size()], start)
    }
  }

  found = try tag.decode(cartridge.game[start..stretch.span.end], start)
  if found.filler != stretch.filler { return none }
  if found.site_length() == 0 or found.slot_length() > found.length { return none }
  if found.site is some(site)
      and not cartridge.is_editable(site.start, site.start + found.site_length()) {
    return none
  }

  Allocation { span: Span { start, end: start + found.size() + found.length }, tag: found }
}

// Sorts the bytes between two tags into free space and untagged data.
fn Survey.read_gap(edit self, game: [u8], gap: Span, filler: u8) {
  proved require @has_holes_below(gap.start)
  claim @has_holes_below(gap.end)
  claim every hole in @holes {
    (old @holes).has(hole) or is_free_in(hole, Area { span: gap, filler }, game, [])
  }

  var data_start = gap.start, at = gap.start
  while at < gap.end {
    invariant gap.start <= data_start <= at <= gap.end and @has_holes_below(data_start)

    start = at + game[at..gap.end].find_or_end(filler)
    run = Span { start, end: start + run_length(game[start..gap.end], filler) }
    if free_part(run, gap) is some(free) {
      if data_start < free.start { @untagged.push(Span { start: data_start, end: free.start }) }
      @holes.push(Area { span: free, filler })
      data_start = free.end
    }

    at = run.end
  }

  if data_start < gap.end { @untagged.push(Span { start: data_start, end: gap.end }) }
}

// A run of filler has untagged data at each end that isn't the gap's. What its margins leave counts
// as part of that data too, if it's too short to be of use.
fn free_part(run: Span, gap: Span) -> Span? {
  if run == gap { return run }
  start = if run.start == gap.start { run.start } else { run.start + margin }
  end = if run.end == gap.end { run.end } else { run.end - margin }
  if end - start < tag.min_allocation { return none }
  Span { start, end }
}

// Counts the bytes at the start that are `byte`, eight at a time.
fn run_length(bytes: [u8], byte: u8) -> Size {
  claim result <= bytes.size and every at in 0..result { bytes[at] == byte }
  claim result == bytes.size or bytes[result] != byte

  word = u64(byte) * 0x0101_0101_0101_0101
  var length = 0
  while length + 8 <= bytes.size and bytes.load_le64(length) == word {
    invariant every at in 0..length { bytes[at] == byte }

    length += 8
  }

  while length < bytes.size and bytes[length] == byte { length += 1 }
  length
}

// Reads a changed image as a later run will. The tags that it should have are known to be valid, so
// all that can go wrong is that the change has completed an accidental one. Returns the first.
pub fn find_accidental_tag(cartridge: Cartridge, expected: [Allocation]) -> Allocation? {
  proved require are_in_order(expected)
  proved require every allocation in expected { allocation.is_valid_in(cartridge) }
  claim if result is none { of(cartridge).allocations == expected }
  claim if result is some(accidental) {
    accidental.is_valid_in(cartridge)
      and every allocation in expected { not allocation.span.has(accidental.span.start) }
  }

  found = of(cartridge).allocations
  same = found.common_prefix(expected).size
  found.get(same)
}

pub fn Survey.free_bytes(self) -> Int { @holes.sum(hole => Int(hole.span.size())) }

pub fn Survey.owned_by(self, name: Str) -> List<Allocation> {
  claim every allocation in result {
    allocation.tag.owner == name and @allocations.has(allocation)
  }

  claim every allocation in @allocations {
    if allocation.tag.owner == name { result.has(allocation) }
  }

  @allocations.filter(allocation => allocation.tag.owner == name)
}

// Each add-on's allocations. The add-ons are in the order of their first tags.
pub fn Survey.by_owner(self) -> Map<Name, List<Allocation>> {
  @allocations.group_by(allocation => allocation.tag.owner)
}
