// Runs generated histories of installs, upgrades, removals and declarations, and checks the rules
// in NOTES.md after each step. The model works out what the image should hold, and shares no code
// with the tool.
import codec
import random
import ./add_on
import ./cartridge { Area, Cartridge }
import ./messages
import ./declaration
import ./patch
import ./samples { area, cartridge_with, tagged }
import ./space_map
import ./span { Span }
import ./survey

type Author = ann | bob | cat
type Content = counting | filler | forgeries
type Length = Int where 1 <= it <= 60
type Few = Int where 0 <= it <= 3
type Offset = Int where 0 <= it <= 20
type EditLength = Int where 1 <= it <= 24

// A new area begins in or near the filler that isn't declared at first.
type AreaStart = Int where 400 <= it <= 620
type AreaLength = Int where 1 <= it <= 120

// The bytes that the game is padded with.
table Padding | byte: u8 {
  ones        | 0xff
  zeros       | 0
  letters     | 'x'
}

// The places where edits and hooks begin. An add-on can have one in each.
table Zone      | start: Int {
  first_bytes   | 0
  before_area   | 110  // A long edit here runs into the filler area.
  bank_boundary | 490  // This is filler that isn't declared.
  last_bytes    | 984  // A long edit here goes past the end of the game.
}

data PiecePlan { length: Length, content: Content, alignment_bits: Few, bank: Few? }

// Hooks that are `alike` write the same bytes, whoever their author is.
data HookPlan { then_length: Few, bank: Few?, is_alike: Bool }
data EditPlan { offset: Offset, length: EditLength, has_was: Bool, hook: HookPlan? }
data Plan { author: Author, first: PiecePlan, second: PiecePlan?, edits: [EditPlan?; 4] }

// A small change to the plan that's installed, which often leaves each part its kind and size.
type Revision =
  | same_file
  | piece(Content, alignment_bits: Few, bank: Few?)
  | moved(Offset)
  | hooked(HookPlan?)

type Step =
  | install(Plan)
  | upgrade(Plan)
  | revise(Author, Revision)
  | remove(Author)
  | force(Author)
  | declare(AreaStart, AreaLength)
  | declare_again(Few, Padding)  // This counts through the areas that the image has.

// What the model knows of an installed add-on.
// It has a copy for each of the plan's changes.
data Present { plan: Plan, pieces: List<Span>, copies: List<Span> }

// The authors who have hooked each start and end, newest first.
type Chains { owners: Map<(Int, Int), List<Author>> = Map() }

// Puts the author in just the chains that these changes hook, without moving within any.
fn Chains.update(edit self, author: Author, changes: [Change]) {
  sites =
    changes.filter(change => change.hook is not none).map(change => (change.start, change.end))
  for site in @owners.keys() {
    if not sites.has(site) { @owners[site].retain(owner => owner != author) }
  }

  for site in sites {
    edit chain = @owners.get_or_insert(site, [])
    if not chain.has(author) { chain.insert(0, author) }
  }

  @owners.retain((_, chain) => not chain.is_empty())
}

// One run of a history. `current` is the image that the tool has made so far, and the rest is what
// the model says that it should have.
type Run {
  current: Cartridge,
  areas: List<Area>,
  present: Map<Author, Present> = Map(),
  chains: Chains = Chains {},
}

fn Run.area_at(self, at: Int) -> Area? {
  @areas.first_where(declared => declared.span.start <= at < declared.span.end)
}

// There's undeclared filler beside the first area, and a false tag and a string in the second.
fn original() -> Cartridge {
  var start = cartridge_with([area(150, 420), area(700, 860, 0), area(860, 980, 'x')])
  start.write(420, List.filled(200, u8(0xff)))
  start.write(724, tagged(0, "old"))
  start.write(768, "END")
  start
}

fn PiecePlan.bytes(self) -> List<u8> {
  match @content {
    :counting => List.filled_by(@length, i => u8(i + 1))
    :filler => List.filled(@length, u8(0xff))
    // This is valid where the first piece in an empty image often goes.
    :forgeries => tagged(175, List.filled(@length, u8(0)))
  }
}

fn Plan.pieces(self) -> List<PiecePlan> {
  if @second is some(second) { [@first, second] } else { [@first] }
}

fn Plan.revised(self, revision: Revision) -> Plan {
  var plan = copy self
  if revision is :piece(content, alignment_bits, bank) {
    plan.first = PiecePlan { length: @first.length, content, alignment_bits, bank }
  }

  for edit planned in plan.edits {
    if edit planned is some(change) {
      if revision is :moved(offset) { change.offset = offset }
      if revision is :hooked(hook) { change.hook = hook }
    }
  }

  plan
}

data Change { start: Int, end: Int, has_was: Bool, hook: HookPlan? }

fn Plan.changes(self) -> List<Change> {
  Zone.all.filter_map(zone => {
    planned = try @edits[Int(zone)]
    start = zone.start + planned.offset
    Change { start, end: start + planned.length, has_was: planned.has_was, hook: planned.hook }
  })
}

// An edit begins with a byte that only its author writes, and ends with an address if it has room
// for that: the first piece's, or for a hook its own copy's.
fn Change.literal(self, author: Author) -> List<u8> {
  size = @end - @start
  if @hook?.is_alike == true { return List.filled(size, u8(0xea)) }
  List.filled(if size >= 4 { size - 3 } else { size }, u8(0xe0 + Int(author)))
}

fn Change.then(self, author: Author) -> List<u8> {
  List.filled(@hook?.then_length else 0, u8(0xd0 + Int(author)))
}

// The bytes that the add-on's change at this position writes.
fn Present.written(self, at: Int) -> List<u8> {
  change = @plan.changes()[at]
  address = if change.hook is none { @pieces[0].start } else { @copies[at].start }
  bytes = change.literal(@plan.author) + [u8(address % 256), u8(address / 256), 0]
  copy bytes[..change.end - change.start]
}

fn Plan.text(self) -> Text {
  var text = "addon {@author} 1\n"
  for i, piece in @pieces() {
    text.add("piece p{i} align {1 << piece.alignment_bits}")
    if piece.bank is some(bank) { text.add(" bank {bank}") }
    text.add("\n{codec.hex(piece.bytes())}\n")
  }

  for change in @changes() {
    name = if change.hook is none { "p0" } else { "h{change.start}" }
    text.add(if change.hook is none { "edit {change.start}" } else { "hook {name} {change.start}" })
    if change.hook?.bank is some(bank) { text.add(" bank {bank}") }
    if change.has_was and original().game.slice(change.start, change.end) is some(was) {
      text.add(" was {codec.hex(was)}")
    }

    if not change.then(@author).is_empty() { text.add(" then {codec.hex(change.then(@author))}") }
    literal = change.literal(@author)
    text.add("\n{codec.hex(literal)}")
    text.add(if literal.size < change.end - change.start { " address({name})\n" } else { "\n" })
  }

  text
}

// A tag and its body.
data Extent { start: Int, end: Int, owner: Text }

// This knows where the pieces and the hooks' copies are, and finds an edit's record by its kind,
// its address and its owner's name, which no piece here imitates.
fn Run.extents(self, clean: [u8]) -> List<Extent> {
  game = @current.game
  var extents = List<Extent>()
  edit_tags = game.find_all_bytes("TAGE")
  for author, add_on in @present {
    owner = author.name
    for piece in add_on.pieces {
      extents.push(Extent { start: piece.start - 25, end: piece.end, owner })
    }

    for i, change in add_on.plan.changes() {
      if change.hook is not none {
        extents.push(Extent {
          start: add_on.copies[i].start - 43,
          end: add_on.copies[i].end,
          owner,
        })

        continue
      }

      records = edit_tags.filter(at => {
        game.le32(at + 18) == u32(change.start) and game[at + 26..at + 29] == owner.bytes
      })

      expect records.size == 1
      end = records[0] + 33 + change.end - change.start
      expect game[records[0] + 33..end] == clean[change.start..change.end]
      extents.push(Extent { start: records[0], end, owner })
    }
  }

  extents.sorted_by(extent => extent.start)
}

fn Run.check_rules(self, clean: [u8]) {
  expect @current.areas == @areas.sorted_by(declared => declared.span.start)

  game = @current.game
  extents = @extents(clean)
  expect extents == survey.of(@current).allocations.map(found => {
    Extent { start: found.span.start, end: found.span.end, owner: found.tag.owner }
  })

  var expected = copy clean
  for i, extent in extents {
    expect extent.start / 256 == (extent.end - 1) / 256
    expect i == 0 or extents[i - 1].end <= extent.start
    home = @area_at(extent.start) else panic("it isn't in an area")
    for at in extent.start..extent.end {
      expect @area_at(at) == home and clean[at] == home.filler

      // No untagged data is near it in its bank and area.
      expect every near in at - 8..=at + 8 {
        near / 256 != at / 256 or @area_at(near) != home or clean[near] == clean[at]
      }

      expected[at] = game[at]
    }
  }

  for author, add_on in @present {
    for i, piece in add_on.plan.pieces() {
      place = add_on.pieces[i]
      expect game[place.start..place.end] == piece.bytes()
      expect place.start % (1 << piece.alignment_bits) == 0
      if piece.bank is some(bank) { expect place.start / 256 == bank }
    }

    for i, change in add_on.plan.changes() {
      if change.hook is none {
        expected[change.start..change.end].copy_from(add_on.written(i))
      }
    }
  }

  // Each chain leads from the game, through each copy, to the game's own bytes.
  var lines = List<Text>()
  for (start, end) in @chains.owners.keys().sorted() {
    owners = @chains.owners[(start, end)]
    var at = start
    for author in owners {
      add_on = @present[author]
      i = add_on.plan.changes().find_where(change => change.start == start) else panic("no hook")
      change = add_on.plan.changes()[i]
      expected[at..at + end - start].copy_from(add_on.written(i))
      at = add_on.copies[i].start
      expect game[at + end - start..add_on.copies[i].end] == change.then(author)
      if change.hook?.bank is some(bank) { expect at / 256 == bank }
    }

    expected[at..at + end - start].copy_from(clean[start..end])
    lines.push("hooks at {Span { start, end }}: {owners.map(owner => owner.name).join(", ")}")
  }

  expect game == expected

  map = space_map.draw(@current, survey.of(@current))
  expect map.lines().filter(line => line.starts_with("hooks at")).join("\n") == lines.join("\n")
  expect not map.contains("conflict")
}

fn Change.can_share(self, other: Change) -> Bool {
  @hook is not none and other.hook is not none and @start == other.start and @end == other.end
}

fn Run.has_conflict(self, plan: Plan) -> Bool {
  others = @present
    .filter((author, _) => author != plan.author)
    .values()
    .flat_map(other => other.plan.changes())
  plan.changes().any(change => {
    any at in change.start..change.end {
      at >= 1024
        or @area_at(at) is not none
        or others.any(other => other.start <= at < other.end and not change.can_share(other))
    }
  })
}

// Whether each part of the plan has its match's kind and size, and suits that one's place. In these
// histories, a place is always free once its add-on is out.
fn Present.has_places_for(self, plan: Plan) -> Bool {
  changes = plan.changes()
  plan.pieces().size == @pieces.size
    and changes.size == @copies.size
    and (every i, piece in plan.pieces() {
      piece.bytes().size == @pieces[i].size()
        and @pieces[i].start % (1 << piece.alignment_bits) == 0
        and (piece.bank is none or piece.bank == @pieces[i].start / 256)
    })
    and every i, change in changes {
      (change.hook is none) == (@plan.changes()[i].hook is none)
        and change.end - change.start + change.then(plan.author).size == @copies[i].size()
        and (change.hook?.bank is none or change.hook?.bank == @copies[i].start / 256)
    }
}

fn Run.try_plan(edit self, plan: Plan, is_upgrade: Bool) {
  new = add_on.parse(plan.text())
  is_allowed = @present.has(plan.author) == is_upgrade
  stays = @present.get(plan.author) is some(former) and former.has_places_for(plan)
  installed = (if is_upgrade {
    patch.upgrade(@current, new)
  } else {
    patch.install(@current, new)
  }) catch e {
    if not is_allowed {
      expect e is :already_installed(_) | :nothing_to_upgrade
    } else if @has_conflict(plan) {
      expect e is :conflicts(_)
    } else {
      // Any plan with one piece that can go in any bank fits in an empty image, if it has no hook
      // and the first areas have their right bytes.
      is_small = plan.second is none
        and plan.first.bank is none
        and plan.changes().all(change => change.hook is none)
      is_empty = @present.is_empty() and original().areas.all(first => @areas.has(first))
      expect e is :no_room(_) and not (is_empty and is_small) and not stays
    }

    return
  }

  expect is_allowed and not @has_conflict(plan)
  if @present.get(plan.author) is some(former) {
    if plan == former.plan { expect installed.cartridge == @current }
    if stays {
      expect installed.contents == former.pieces + former.copies
    } else {
      afresh = patch.install(patch.remove(@current, new.name), new)
      expect installed.contents == afresh.contents
    }
  }

  var pieces = copy installed.contents
  copies = pieces.split_off(plan.pieces().size)
  @present[plan.author] = Present { plan, pieces, copies }
  @chains.update(plan.author, plan.changes())
  @current = installed.cartridge
}

fn Run.try_area(edit self, new: Area) {
  (start, end) = (new.span.start, new.span.end)
  changes = @present.values().flat_map(add_on => add_on.plan.changes())
  if @areas.find_where(other => other.span == new.span and other.filler != new.filler) is some(i) {
    owners = @extents(original().game)
      .filter(extent => start <= extent.start < end)
      .map(extent => extent.owner)
    after = declaration.declare(@current, [new]) catch e {
      refusal = messages.cannot_declare(e)
      expect not owners.is_empty()
      for author in Author.all {
        expect refusal.contains(author.name) == owners.has(author.name)
      }

      return
    }

    expect owners.is_empty() and after.game == @current.game
    @current = after
    @areas[i] = new
  } else if (any at in start..end { @area_at(at) is not none }) {
    expect declaration.declare(@current, [new]) fails :overlaps(_)
  } else if (any at in start..end { changes.any(change => change.start <= at < change.end) }) {
    expect declaration.declare(@current, [new]) fails :covers(_)
  } else {
    after = declaration.declare(@current, [new])
    expect after.game == @current.game
    @current = after
    @areas.push(new)
  }
}

fn Run.try_removal(edit self, author: Author, is_forced: Bool) {
  @chains.update(author, [])
  if @present.swap_remove(author) is none {
    if is_forced {
      expect patch.remove_remains(@current, author.name) fails :not_installed
    } else {
      expect patch.remove(@current, author.name) fails :not_installed
    }
  } else if is_forced {
    removed = patch.remove_remains(@current, author.name)
    expect removed.damage.is_empty()
    @current = removed.cartridge
  } else {
    @current = patch.remove(@current, author.name)
  }
}

fn Run.try_step(edit self, step: Step) {
  match step {
    :install(plan) => @try_plan(plan, is_upgrade: false)
    :upgrade(plan) => @try_plan(plan, is_upgrade: true)
    :revise(author, revision) => if @present.get(author) is some(former) {
      @try_plan(former.plan.revised(revision), is_upgrade: true)
    }
    :remove(author) => @try_removal(author, is_forced: false)
    :force(author) => @try_removal(author, is_forced: true)
    :declare(start, length) => @try_area(area(start, start + length))
    :declare_again(number, padding) =>
      @try_area(Area { ..@areas[number % @areas.size], filler: padding.byte })
  }
}

fn check_history(steps: [Step]) {
  clean = original()
  var run = Run { current: clean, areas: clean.areas }
  for step in steps {
    run.try_step(step)
    run.check_rules(clean.game)
  }

  for author in run.present.keys() { run.try_removal(author, is_forced: false) }
  expect run.current.encode() == Cartridge.new(clean.game, 256, run.areas).encode()
}

test "the rules hold through any history, and it can all be undone" (steps: List<Step>) {
  check_history(steps)
}

fn small_piece(edit rng: random.Rng) -> PiecePlan {
  PiecePlan {
    length: 1 + rng.below(12),
    content: Content.all[rng.below(3)],
    alignment_bits: rng.below(4),
    bank: if rng.below(4) == 0 { rng.below(4) } else { none },
  }
}

fn small_plan(author: Author, edit rng: random.Rng) -> Plan {
  var plan = Plan { author, first: small_piece(edit rng), second: none, edits: [none; 4] }
  if rng.below(4) == 0 { plan.second = small_piece(edit rng) }
  for edit planned in plan.edits {
    if rng.below(3) == 0 { continue }
    longest = if rng.below(4) == 0 { 24 } else { 5 }
    length = 1 + rng.below(longest)
    planned = EditPlan { offset: rng.below(21), length, has_was: rng.below(2) == 0, hook: none }
  }

  plan
}

// Most of these hook the same bytes. A few overlap those in other ways.
fn hooking_plan(author: Author, edit rng: random.Rng) -> Plan {
  var plan = Plan { author, first: small_piece(edit rng), second: none, edits: [none; 4] }
  for zone in [Zone.first_bytes, Zone.bank_boundary] {
    if rng.below(4) == 0 { continue }
    hook = HookPlan {
      then_length: rng.below(4),
      bank: if rng.below(8) == 0 { rng.below(4) } else { none },
      is_alike: rng.below(3) == 0,
    }

    plan.edits[Int(zone)] = EditPlan {
      offset: if rng.below(12) == 0 { 18 } else { 20 },
      length: if rng.below(12) == 0 { 2 } else { 4 },
      has_was: rng.below(2) == 0,
      hook: if rng.below(12) == 0 { none } else { hook },
    }
  }

  plan
}

fn small_revision(edit rng: random.Rng) -> Revision {
  bank: Few? = if rng.below(3) == 0 { rng.below(4) } else { none }
  match rng.below(6) {
    0 => :piece(Content.all[rng.below(3)], rng.below(4), bank)
    1 => :moved(rng.below(21))
    2 => :hooked(HookPlan { then_length: rng.below(4), bank, is_alike: false })
    3 => :hooked(none)
    else => :same_file
  }
}

// Generated histories are short, and their add-ons are often too large to share an image.
fn check_long_history(
  seed: u64,
  draw_plan: fn(Author, edit random.Rng) -> Plan,
  declares: Bool = false,
) {
  var rng = random.new(seed), steps = List<Step>()
  for _ in 0..40 {
    if declares and rng.below(5) == 0 {
      steps.push(:declare(400 + rng.below(221), 1 + rng.below(120)))
    }

    if declares and rng.below(5) == 0 {
      steps.push(:declare_again(rng.below(4), Padding.all[rng.below(3)]))
    }

    if rng.below(3) == 0 {
      steps.push(:revise(Author.all[rng.below(3)], small_revision(edit rng)))
    }

    author = Author.all[rng.below(3)]
    steps.push(match rng.below(8) {
      0..=3 => :install(draw_plan(author, edit rng))
      4..=5 => :upgrade(draw_plan(author, edit rng))
      6 => :remove(author)
      else => :force(author)
    })
  }

  check_history(steps)
}

test "the rules hold through a long history of add-ons with several edits" (seed: u64) {
  check_long_history(seed, small_plan)
}

test "the rules hold through a long history of add-ons that hook the same routines" (seed: u64) {
  check_long_history(seed, hooking_plan)
}

test "the rules hold through a long history in which more filler is declared" (seed: u64) {
  check_long_history(seed, small_plan, declares: true)
  check_long_history(seed, hooking_plan, declares: true)
}
