// Rediscovers what's in the declared filler areas, from the image alone.
import ./cartridge { Area, Cartridge, are_apart }
import ./span { Address, Span }
import ./tag { Name, Tag }

// A tag and its body.
pub data Allocation { span: Span, tag: Tag }

pub fn Allocation.body(self) -> Span { Span { start: @span.end - @tag.length, end: @span.end } }

// The bytes of the game that it changed, if it's an edit.
pub fn Allocation.site(self) -> Span? {
  start = (try @tag.site).start
  Span { start, end: start + @tag.length }
}

// Together, the three lists cover each declared byte once. Each is in order of address.
pub data Survey {
  allocations: List<Allocation> = [],
  holes: List<Area> = [],     // free space
  untagged: List<Span> = [],  // data that something other than this tool put in the filler
}

// Whether the byte is in this allocation, or is one that its edit wrote.
pub spec fn Allocation.owns(self, at: Int) -> Bool {
  @span.has(at) or (@tag.site is some(site) and site.start <= at < site.start + @tag.length)
}

spec fn Allocation.edits_no_filler(self, cartridge: Cartridge) -> Bool {
  if @tag.site is some(site) {
    every area in cartridge.areas {
      site.start + @tag.length <= area.span.start or area.span.end <= site.start
    }
  } else {
    true
  }
}

pub spec fn Allocation.belongs_in(self, cartridge: Cartridge) -> Bool {
  cartridge.declares(@span) and @edits_no_filler(cartridge)
}

// Whether all that's been found is below `limit`, and no free byte is listed twice or is in an
// allocation.
pub spec fn Survey.is_sound_below(self, limit: Int) -> Bool {
  @has_holes_below(limit)
    and (every allocation in @allocations { allocation.span.end <= limit })
    and @has_no_taken_hole()
}

spec fn Survey.has_holes_below(self, limit: Int) -> Bool {
  (every hole in @holes { hole.span.start < hole.span.end <= limit }) and are_apart(@holes)
}

pub spec fn Survey.has_no_taken_hole(self) -> Bool {
  every hole in @holes {
    every allocation in @allocations { hole.span.is_apart_from(allocation.span) }
  }
}

pub fn of(cartridge: Cartridge) -> Survey {
  claim every hole in result.holes { hole.span.size() > 0 and cartridge.may_take(hole) }
  claim are_apart(result.holes) and result.has_no_taken_hole()
  claim every allocation in result.allocations { allocation.belongs_in(cartridge) }

  var survey = Survey {}
  for area in cartridge.areas {
    // Each bank's share of an area is read by itself, so nothing that's found crosses a boundary.
    var start = area.span.start
    while start < area.span.end {
      invariant area.span.start <= start <= area.span.end and survey.is_sound_below(start)

      end = min(area.span.end, cartridge.bank_end(start))
      survey.read_stretch(cartridge, Area { span: Span { start, end }, filler: area.filler })
      start = end
    }
  }

  survey
}

// This steps over each real tag's body, so even a perfect forgery in there is never looked at.
fn Survey.read_stretch(edit self, cartridge: Cartridge, stretch: Area) {
  proved require @is_sound_below(stretch.span.start)
  claim @is_sound_below(stretch.span.end)
  claim every allocation in @allocations {
    (old @allocations).has(allocation)
      or (allocation.span.is_within(stretch.span) and allocation.edits_no_filler(cartridge))
  }

  claim every hole in @holes {
    (old @holes).has(hole) or (hole.is_within(stretch) and hole.is_blank_in(cartridge.game))
  }

  game = cartridge.game
  end = stretch.span.end
  var gap_start = stretch.span.start, at = stretch.span.start
  while game[at..end].find_bytes(tag.magic) is some(distance) {
    invariant stretch.span.start <= gap_start <= at <= end and @is_sound_below(gap_start)

    invariant every hole in @holes {
      (old @holes).has(hole) or (hole.is_within(stretch) and hole.is_blank_in(cartridge.game))
    }

    start = at + distance
    if read_tag(cartridge, start, stretch) is some(allocation) {
      @read_gap(game, Span { start: gap_start, end: start }, stretch.filler)
      at = allocation.span.end
      gap_start = at
      @allocations.push(allocation)
    } else {
      at = start + 1
    }
  }

  @read_gap(game, Span { start: gap_start, end }, stretch.filler)
}

fn read_tag(cartridge: Cartridge, start: Address, stretch: Area) -> Allocation? {
  claim if result is some(allocation) {
    allocation.span.start == start
      and allocation.span.end <= stretch.span.end
      and allocation.edits_no_filler(cartridge)
  }

  found = try tag.decode(cartridge.game[start..stretch.span.end], start)
  if found.filler != stretch.filler { return none }
  if found.site is some(site) and not cartridge.is_editable(site.start, site.start + found.length) {
    return none
  }

  Allocation { span: Span { start, end: start + found.size() + found.length }, tag: found }
}

// Sorts the bytes between two tags into free space and untagged data. A run of filler beside such
// data counts as part of it, if it's too short to be of use.
fn Survey.read_gap(edit self, game: [u8], gap: Span, filler: u8) {
  proved require @has_holes_below(gap.start)
  claim @has_holes_below(gap.end)
  claim every hole in @holes {
    (old @holes).has(hole)
      or (hole.span.is_within(gap) and hole.filler == filler and hole.is_blank_in(game))
  }

  var data_start = gap.start, at = gap.start
  while at < gap.end {
    invariant gap.start <= at <= gap.end and @has_holes_below(at)

    start = at + game[at..gap.end].find_or_end(filler)
    run = Span { start, end: start + run_length(game[start..gap.end], filler) }
    if run.size() >= tag.min_allocation or run == gap {
      if data_start < run.start { @untagged.push(Span { start: data_start, end: run.start }) }
      @holes.push(Area { span: run, filler })
      data_start = run.end
    }

    at = run.end
  }

  if data_start < gap.end { @untagged.push(Span { start: data_start, end: gap.end }) }
}

// Counts the bytes at the start that are `byte`, eight at a time.
fn run_length(bytes: [u8], byte: u8) -> Size {
  claim result <= bytes.size and every at in 0..result { bytes[at] == byte }
  claim result == bytes.size or bytes[result] != byte

  word = u64(byte) * 0x0101_0101_0101_0101
  var length = 0
  while length + 8 <= bytes.size and bytes.load_le64(length) == word {
    invariant every at in 0..length { bytes[at] == byte }

    length += 8
  }

  while length < bytes.size and bytes[length] == byte { length += 1 }
  length
}

pub fn Survey.free_bytes(self) -> Int { @holes.sum(hole => Int(hole.span.size())) }

pub fn Survey.owned_by(self, name: Str) -> List<Allocation> {
  claim every allocation in result {
    allocation.tag.owner == name and @allocations.has(allocation)
  }

  @allocations.filter(allocation => allocation.tag.owner == name)
}

// Each add-on's allocations. The add-ons are in the order of their first tags.
pub fn Survey.by_owner(self) -> Map<Name, List<Allocation>> {
  @allocations.group_by(allocation => allocation.tag.owner)
}
