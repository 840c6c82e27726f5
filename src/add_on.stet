// An add-on, and the text that its author writes. README.md describes the format.
part proofs/add_on

import ./span { Address, Span }
import ./tag { Name }

// A tag counts its owner's pieces, edits and hooks in two bytes.
const max_parts = 65_535

// The ways to refer to a piece or a copy, whose address isn't known until it's installed.
pub table Form | width: Size {
  bank         | 1
  offset       | 2
  address      | 3
}

// `at` is a position in the code. `part` is the number of the part that it refers to.
pub data Reference { at: Size, form: Form, part: Size }

pub spec fn Reference.has(self, position: Int) -> Bool { @at <= position < @at + @form.width }

// The bytes hold zeros where the references will go.
pub type Code { pub readonly bytes: List<u8> = [], pub readonly references: List<Reference> = [] }
  // The references are inside the code, in order and apart.
  claim every reference in @references { reference.at + reference.form.width <= @bytes.size }
  claim every i in 0..@references.size {
    every j in 0..i {
      @references[j].at + @references[j].form.width <= @references[i].at
    }
  }

pub type Alignment = Int where 1 <= it <= 1 << 16

// Code or data that can go anywhere in the filler.
pub data Piece { name: Text, bank: u8? = none, alignment: Alignment = 1, code: Code = Code {} }

// What makes an edit one that add-ons can share. Its copy is what it replaced, and then `then`.
pub data Hook { name: Text, bank: u8? = none, then: List<u8> = [] }

// An edit or a hook, which changes the game itself. `expected` is what has to be there first, if
// the author said.
pub data Change {
  start: Address,
  expected: List<u8>? = none,
  code: Code = Code {},
  hook: Hook? = none,
}

pub fn Change.kind(self) -> tag.Kind {
  if @hook is none { :plain_edit } else { :hook }
}

// The size of an edit's record of what it replaced, or of a hook's copy.
pub fn Change.contents_size(self) -> Int { @code.bytes.size + (@hook?.then.size else 0) }

// The size of its tag's body.
pub fn Change.body_size(self) -> Int {
  @contents_size() + if @hook is none { 0 } else { tag.seal_size }
}

pub spec fn Change.has(self, at: Int) -> Bool { @start <= at < @start + @code.bytes.size }

pub spec fn Change.avoids(self, start: Int, end: Int) -> Bool {
  @start + @code.bytes.size <= start or end <= @start
}

pub fn Change.site(self) -> Span { Span { start: @start, end: @start + @code.bytes.size } }

pub spec fn Change.is_well_formed(self) -> Bool {
  @code.bytes.size > 0 and if @expected is some(was) { was.size == @code.bytes.size } else { true }
}

// What gets a tag of its own.
pub type Part = piece(Piece) | change(Change)

pub fn Part.kind(self) -> tag.Kind {
  match self {
    :piece(_) => :piece
    :change(change) => change.kind()
  }
}

// Its contents are the piece itself, an edit's record or a hook's copy.
pub fn Part.contents_size(self) -> Int {
  match self {
    :piece(piece) => piece.code.bytes.size
    :change(change) => change.contents_size()
  }
}

pub fn Part.body_size(self) -> Int {
  match self {
    :piece(piece) => piece.code.bytes.size
    :change(change) => change.body_size()
  }
}

pub fn Part.bank(self) -> u8? {
  match self {
    :piece(piece) => piece.bank
    :change(change) => change.hook?.bank
  }
}

pub fn Part.alignment(self) -> Alignment {
  match self {
    :piece(piece) => piece.alignment
    :change(_) => 1
  }
}

pub spec fn Part.is_well_formed(self) -> Bool {
  match self {
    :piece(piece) => piece.code.bytes.size > 0
    :change(change) => change.is_well_formed()
  }
}

// A part's number, in its tag and in a reference, is its position in `parts`. Every list that has
// an item for each part is in that same order.
pub data AddOn { name: Name, version: u16, parts: List<Part> = [] }

// Whether the pieces come first, and then the edits and hooks by address, with no overlap.
pub spec fn are_in_order(parts: [Part]) -> Bool {
  every i in 0..parts.size {
    every j in 0..i {
      if parts[j] is :change(earlier) {
        parts[i] is :change(later) and earlier.start + earlier.code.bytes.size <= later.start
      }
    }
  }
}

// What `parse` sees to: it has a part, none is empty, and each `was` is the right size.
pub spec fn AddOn.is_well_formed(self) -> Bool {
  @parts.size > 0 and (every part in @parts { part.is_well_formed() }) and are_in_order(@parts)
}

pub data Mistake { line_number: Int, message: Text }

// The words of one line. A string in quotes is one word, and # begins a comment.
type Words { line_number: Int, rest: Str }

const word_ends = ascii_set(" \t#")

fn Words.next(edit self) -> Str? {
  line = @rest.trim_start()
  if line.is_empty() or line[0] == '#' { return none }
  size = if line[0] == '"' {
    2 + (line[1..].find('"') else fail @mistake("a string has no closing quote"))
  } else {
    line.find_in(word_ends) else line.size
  }

  @rest = line[size..]
  line[..size]
}

fn Words.mistake(self, take message: Text) -> Mistake {
  Mistake { line_number: @line_number, message }
}

fn Words.number(edit self) -> Address? { span.parse_number(try @next()) }

const bad_bank = "a bank's number is from 0 to 255"

fn Words.name(edit self, expected: Str) -> Text {
  name = @next() else fail @mistake(expected)
  if not tag.is_name(name) { fail @mistake(expected) }
  name
}

// Reads strings and hex digits for as long as there are any. Returns the word after them.
fn Words.literals(edit self, edit bytes: List<u8>) -> Str? {
  while @next() is some(word) {
    if not add_literal(word, edit bytes) { return word }
  }

  none
}

// A `piece`, `edit` or `hook` line, and the lines of bytes below it.
data Section { kind: tag.Kind, heading: Words, lines: List<Words> = [] }

pub fn parse(text: Str) -> AddOn fails Mistake {
  claim if succeeds { result.is_well_formed() }

  // `lines` doesn't count a lone CR as a line ending.
  with_lf = text.replace("\r\n", "\n").replace("\r", "\n")

  var add_on: AddOn? = none, sections = List<Section>()
  for index, line in with_lf.trim_prefix("\u{feff}").lines() {
    var words = Words { line_number: index + 1, rest: line }
    first = words.next() else continue
    if add_on is none {
      if first != "addon" { fail words.mistake(expected_title) }
      add_on = parse_title(edit words)
    } else if tag.Kind.all.first_where(kind => kind.noun == first) is some(kind) {
      sections.push(Section { kind, heading: words })
    } else {
      edit section = sections.last() else fail words.mistake("expected `piece`, `edit` or `hook`")
      section.lines.push(Words { line_number: index + 1, rest: line })
    }
  }

  titled = add_on else fail Mistake { line_number: 1, message: expected_title }
  if sections.is_empty() {
    fail Mistake { line_number: 1, message: "there are no pieces, edits or hooks" }
  }

  if sections.get(max_parts) is some(extra) {
    fail extra.heading.mistake("an add-on can have at most 65,535 pieces, edits and hooks")
  }

  AddOn { ..titled, parts: parse_parts(sections) }
}

const expected_title = "expected `addon NAME VERSION`"

fn parse_title(edit words: Words) -> AddOn {
  name = Name.of(words.next() else "")
    else fail words.mistake("a name has 1 to 255 letters, digits and -_./, and can't begin with -")

  version =
    u16.of(words.number() else -1) else fail words.mistake("expected a version from 0 to 65535")
  if words.next() is not none { fail words.mistake(expected_title) }
  AddOn { name, version }
}

// The first mistake that's met is the one that's reported, so the order of these steps matters.
fn parse_parts(sections: [Section]) -> List<Part> {
  claim if succeeds {
    result.size == sections.size
      and (every part in result { part.is_well_formed() })
      and are_in_order(result)
  }

  // The names come first, since a reference may name a part that's further down.
  order = part_order(sections)
  var draft = Draft.with_names(sections, order)
  draft.add_code_to_pieces(sections)
  draft.add_changes(sections)
  draft.into_parts(sections, order)
}

// Where a section's part goes. A mistake in an address is reported when its whole heading is read.
type Target = filler | game(Address) | unreadable

// The sections' positions, in the order of their parts. This alone decides each part's number.
fn part_order(sections: [Section]) -> List<Int> {
  claim result.size == sections.size and has_pieces_first(result, sections)

  sections.map(target_of).sorted_indexes(comes_before)
}

fn comes_before(a: Target, b: Target) -> Bool {
  match (a, b) {
    (:game(first), :game(second)) => first < second
    (:filler, :game(_)) | (:filler, :unreadable) | (:game(_), :unreadable) => true
    else => false
  }
}

fn target_of(section: Section) -> Target {
  if section.kind == :piece { return :filler }
  var words = copy section.heading
  {
    if section.kind == :hook { _ = words.next() }
    if words.number() is some(start) { Target.game(start) } else { :unreadable }
  } catch Mistake(_) {
    :unreadable
  }
}

// What has been read so far: each section's part, and the number of the part that has each name.
type Draft { parts: List<Part?>, numbers: Map<Text, Size> = Map() }

// Reads each hook's name, and each piece's whole heading.
fn Draft.with_names(sections: [Section], order: [Int]) -> Draft {
  claim if succeeds { result.has_only_pieces(sections) }

  var number_at = List.filled(sections.size, Size(0))
  for number, at in order { number_at[at] = number }

  var draft = Draft { parts: List.filled_by(sections.size, _ => none) }
  for at, section in sections {
    if section.kind == :plain_edit { continue }
    var words = copy section.heading
    name = words.name(usage(section.kind))
    if section.kind == :piece { draft.parts[at] = Part.piece(parse_piece(name, words)) }
    if draft.numbers.get(name) is some(taken) {
      are_pieces = section.kind == :piece and sections[order[taken]].kind == :piece
      nouns = if are_pieces { "pieces" } else { "pieces or hooks" }
      fail section.heading.mistake("two {nouns} are named {name}")
    }

    draft.numbers[name] = number_at[at]
  }

  draft
}

fn Draft.add_code_to_pieces(edit self, sections: [Section]) {
  proved require @has_only_pieces(sections)
  claim if succeeds { @matches(sections) }

  for at, section in sections {
    if edit @parts[at] is some(:piece(piece)) { piece.code = parse_code(section, @numbers) }
  }
}

fn Draft.add_changes(edit self, sections: [Section]) {
  proved require @matches(sections)
  claim if succeeds { @matches(sections) }

  for at, section in sections {
    if section.kind == :piece { continue }
    code = parse_code(section, @numbers)
    @parts[at] = Part.change(parse_change(section.kind, section.heading, code))
  }
}

fn Draft.into_parts(take self, sections: [Section], order: [Int]) -> List<Part> {
  proved require @matches(sections) and has_pieces_first(order, sections)
  claim if succeeds {
    result.size == order.size
      and (every part in result { part.is_well_formed() })
      and are_in_order(result)
  }

  var parts = List<Part>()
  parts.reserve(order.size)
  for number, at in order {
    invariant @matches(sections) and parts.size == number and are_in_order(parts)
    invariant every i, done in parts {
      done.is_well_formed() and (done is :piece(_)) == (sections[order[i]].kind == :piece)
    }

    part = @parts[at].take() else panic("the order has each section once")
    if parts.last() is some(previous) { check_apart(previous, part, sections[at].heading) }
    parts.push(part)
  }

  parts
}

fn check_apart(previous: Part, next: Part, heading: Words) {
  :change(earlier) = previous else return
  :change(later) = next else return
  if earlier.site().end <= later.start { return }
  other = if earlier.kind() == later.kind() { "one" } else { earlier.kind().noun }
  fail heading.mistake("this {later.kind().noun} overlaps the {other} at {earlier.site()}")
}

table usage(kind: tag.Kind) -> Str {
  :piece      => "expected `piece NAME [bank NUMBER] [align NUMBER]`"
  :plain_edit => "expected `edit ADDRESS [was BYTES]`"
  :hook       => "expected `hook NAME ADDRESS [bank NUMBER] [was BYTES] [then BYTES]`"
}

// `words` is what follows the name.
fn parse_piece(take name: Text, take words: Words) -> Piece {
  expected = usage(:piece)
  var bank: u8? = none, alignment: Alignment? = none
  while words.next() is some(option) {
    number = words.number() else fail words.mistake(expected)
    if option == "bank" and bank is none {
      bank = some(u8.of(number) else fail words.mistake(bad_bank))
    } else if option == "align" and alignment is none {
      alignment = Alignment.of(number)
      if alignment is none or not number.is_power_of_two() {
        fail words.mistake("an alignment is a power of two from 1 to 65536")
      }
    } else {
      fail words.mistake(expected)
    }
  }

  Piece { name, bank, alignment: alignment else 1 }
}

// Reads the heading of an edit or a hook.
fn parse_change(kind: tag.Kind, take words: Words, take code: Code) -> Change {
  proved require code.bytes.size > 0
  claim if succeeds { result.is_well_formed() }

  expected = usage(kind)
  var hook: Hook? = if kind == :hook { Hook { name: words.name(expected) } } else { none }
  start = words.number() else fail words.mistake(expected)
  size = code.bytes.size
  if start + size > span.max_game_size {
    fail words.mistake("this {kind.noun} goes past the console's last address")
  }

  var keyword = words.next()
  if keyword == "bank" and edit hook is some(found) {
    number = words.number() else fail words.mistake(expected)
    found.bank = some(u8.of(number) else fail words.mistake(bad_bank))
    keyword = words.next()
  }

  var was: List<u8>? = none
  if keyword == "was" {
    var bytes = List<u8>()
    keyword = words.literals(edit bytes)
    was = bytes
  }

  if keyword == "then" and edit hook is some(found) {
    keyword = words.literals(edit found.then)
    if keyword is some(word) and parse_reference(word) is not none {
      fail words.mistake("`then` can't have a reference")
    }

    if keyword is none and found.then.is_empty() { fail words.mistake("`then` has no bytes") }
  }

  if keyword is not none { fail words.mistake(expected) }
  if was is some(bytes) and bytes.size != size {
    fail words.mistake("`was` has {bytes.size.with_noun("byte")}, but the {kind.noun} has {size}")
  }

  Change { start, expected: was, code, hook }
}

fn parse_code(section: Section, numbers: Map<Text, Size>) -> Code {
  claim if succeeds { result.bytes.size > 0 }

  var code = Code {}
  for line in section.lines {
    var words = copy line
    while words.next() is some(word) {
      if add_literal(word, edit code.bytes) { continue }
      (form, name) = parse_reference(word) else fail words.mistake(
        "expected pairs of hex digits, a string or a reference, but found {word}"
      )

      part = numbers.get(name) else fail words.mistake("no piece or hook is named {name}")
      code.references.push(Reference { at: code.bytes.size, form, part })
      code.bytes.grow_by(form.width, 0)
    }
  }

  if code.bytes.is_empty() {
    fail section.heading.mistake("there are no bytes below this line")
  }

  code
}

// Reads a word such as bank(tiles).
fn parse_reference(word: Str) -> (Form, Str)? {
  (form, rest) = word.cut('(')
  (try Form.from_name(form), try (try rest).strip_suffix(")"))
}

// Adds the bytes of a string, or of pairs of hex digits. If the word is neither, it adds nothing.
fn add_literal(word: Str, edit bytes: List<u8>) -> Bool {
  claim bytes.size >= old bytes.size

  if word.starts_with("\"") {
    bytes.extend(word[1..word.size - 1])
    return true
  }

  if word.size % 2 != 0 { return false }
  size_before = bytes.size
  for at in 0..word.size by 2 {
    (some(high), some(low)) = (word[at].to_digit(16), word[at + 1].to_digit(16)) else {
      bytes.truncate(size_before)
      return false
    }

    bytes.push(u8(high * 16 + low))
  }

  true
}
