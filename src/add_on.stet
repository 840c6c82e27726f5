// An add-on, and the text that its author writes. README.md describes the format.
import ./span { Address, Span }
import ./tag { Name }

// A tag counts its owner's pieces and edits in two bytes.
const max_parts = 65_535

// The ways to refer to a piece or a copy, whose address isn't known until it's installed.
pub table Form | width: Size {
  bank         | 1
  offset       | 2
  address      | 3
}

// `at` is a position in the code. `part` counts through the add-on's pieces and then its edits.
pub data Reference { at: Size, form: Form, part: Size }

pub spec fn Reference.has(self, position: Int) -> Bool { @at <= position < @at + @form.width }

// The bytes hold zeros where the references will go.
pub type Code { pub readonly bytes: List<u8> = [], pub readonly references: List<Reference> = [] }
  // The references are inside the code, in order and apart.
  claim every reference in @references { reference.at + reference.form.width <= @bytes.size }
  claim every i in 0..@references.size {
    every j in 0..i {
      @references[j].at + @references[j].form.width <= @references[i].at
    }
  }

pub type Alignment = Int where 1 <= it <= 1 << 16

// Code or data that can go anywhere in the filler.
pub data Piece { name: Text, bank: u8? = none, alignment: Alignment = 1, code: Code = Code {} }

// What makes an edit one that add-ons can share. Its copy is what it replaced, and then `then`.
pub data Hook { name: Text, bank: u8? = none, then: List<u8> = [] }

// A change to the game itself. `expected` is what has to be there first, if the author said.
pub data Edit {
  start: Address,
  expected: List<u8>? = none,
  code: Code = Code {},
  hook: Hook? = none,
}

pub fn Edit.kind(self) -> tag.Kind {
  if @hook is none { :plain_edit } else { :hook }
}

// The size of a hook's copy, or of what an edit replaces.
pub fn Edit.copy_size(self) -> Int { @code.bytes.size + (@hook?.then.size else 0) }

// The size of its tag's body.
pub fn Edit.body_size(self) -> Int {
  @copy_size() + if @hook is none { 0 } else { tag.seal_size }
}

pub spec fn Edit.has(self, at: Int) -> Bool { @start <= at < @start + @code.bytes.size }

pub spec fn Edit.avoids(self, start: Int, end: Int) -> Bool {
  @start + @code.bytes.size <= start or end <= @start
}

pub fn Edit.site(self) -> Span { Span { start: @start, end: @start + @code.bytes.size } }

// Whether the edits are in order of address, and don't overlap.
pub spec fn are_in_order(edits: [Edit]) -> Bool {
  every i in 0..edits.size {
    every j in 0..i { edits[j].start + edits[j].code.bytes.size <= edits[i].start }
  }
}

// `edits` has the hooks too.
pub data AddOn { name: Name, version: u16, pieces: List<Piece> = [], edits: List<Edit> = [] }

// What `parse` sees to: it has a piece or an edit, none is empty, and each `was` is the right size.
pub spec fn AddOn.is_well_formed(self) -> Bool {
  @pieces.size + @edits.size > 0
    and (every piece in @pieces { piece.code.bytes.size > 0 })
    and (every change in @edits { change.is_well_formed() })
    and are_in_order(@edits)
}

pub spec fn Edit.is_well_formed(self) -> Bool {
  @code.bytes.size > 0 and if @expected is some(was) { was.size == @code.bytes.size } else { true }
}

pub data Mistake { line_number: Int, message: Text }

// The words of one line. A string in quotes is one word, and # begins a comment.
type Words { line_number: Int, rest: Str }

const word_ends = ascii_set(" \t#")

fn Words.next(edit self) -> Str? {
  line = @rest.trim_start()
  if line.is_empty() or line[0] == '#' { return none }
  size = if line[0] == '"' {
    2 + (line[1..].find('"') else fail @mistake("a string has no closing quote"))
  } else {
    line.find_in(word_ends) else line.size
  }

  @rest = line[size..]
  line[..size]
}

fn Words.mistake(self, take message: Text) -> Mistake {
  Mistake { line_number: @line_number, message }
}

fn Words.number(edit self) -> Address? { span.parse_number(try @next()) }

// A `piece` or `edit` line, and the lines of bytes below it.
data Section { is_edit: Bool, heading: Words, lines: List<Words> = [] }

pub fn parse(text: Str) -> AddOn fails Mistake {
  claim if succeeds { result.is_well_formed() }

  // `lines` doesn't count a lone CR as a line ending.
  with_lf = text.replace("\r\n", "\n").replace("\r", "\n")

  var add_on: AddOn? = none, sections = List<Section>()
  for index, line in with_lf.trim_prefix("\u{feff}").lines() {
    var words = Words { line_number: index + 1, rest: line }
    first = words.next() else continue
    if add_on is none {
      if first != "addon" { fail words.mistake(expected_title) }
      add_on = parse_title(edit words)
    } else if first == "piece" or first == "edit" {
      sections.push(Section { is_edit: first == "edit", heading: words })
    } else {
      edit section = sections.last() else fail words.mistake("expected `piece` or `edit`")
      section.lines.push(Words { line_number: index + 1, rest: line })
    }
  }

  titled = add_on else fail Mistake { line_number: 1, message: expected_title }
  if sections.is_empty() {
    fail Mistake { line_number: 1, message: "there are no pieces or edits" }
  }

  if sections.get(max_parts) is some(extra) {
    fail extra.heading.mistake("an add-on can have at most 65,535 pieces and edits")
  }

  with_sections(titled, sections)
}

const expected_title = "expected `addon NAME VERSION`"

fn parse_title(edit words: Words) -> AddOn {
  name = Name.of(words.next() else "")
    else fail words.mistake("a name has 1 to 255 letters, digits and -_./, and can't begin with -")

  version =
    u16.of(words.number() else -1) else fail words.mistake("expected a version from 0 to 65535")
  if words.next() is not none { fail words.mistake(expected_title) }
  AddOn { name, version }
}

fn with_sections(take add_on: AddOn, sections: [Section]) -> AddOn {
  proved require add_on.pieces.is_empty() and not sections.is_empty()
  claim if succeeds { result.is_well_formed() }

  // The pieces' names come first, since a reference may name one that's further down.
  var numbers = Map<Text, Size>()
  piece_sections = sections.filter(section => not section.is_edit)
  for section in piece_sections {
    piece = parse_piece(section.heading)
    if numbers.has(piece.name) {
      fail section.heading.mistake("two pieces are named {piece.name}")
    }

    numbers[piece.name] = add_on.pieces.size
    add_on.pieces.push(piece)
  }

  for i, section in piece_sections { add_on.pieces[i].code = parse_code(section, numbers) }

  var edits = List<(Edit, Int)>()
  for section in sections {
    if not section.is_edit { continue }
    edits.push(
      (parse_edit(section.heading, parse_code(section, numbers)), section.heading.line_number)
    )
  }

  edits.sort_by_int(((change, _)) => change.start)
  var in_order = List<Edit>()
  for (change, line_number) in take edits {
    invariant every earlier in in_order { earlier.is_well_formed() }

    if in_order.last() is some(previous) and previous.site().end > change.start {
      fail Mistake { line_number, message: "this edit overlaps the one at {previous.site()}" }
    }

    in_order.push(change)
  }

  add_on.edits = in_order
  add_on
}

fn parse_piece(take words: Words) -> Piece {
  expected = "expected `piece NAME [bank NUMBER] [align NUMBER]`"
  name = words.next() else fail words.mistake(expected)
  if not tag.is_name(name) { fail words.mistake(expected) }

  var bank: u8? = none, alignment: Alignment? = none
  while words.next() is some(option) {
    number = words.number() else fail words.mistake(expected)
    if option == "bank" and bank is none {
      bank = some(u8.of(number) else fail words.mistake("a bank's number is from 0 to 255"))
    } else if option == "align" and alignment is none {
      alignment = Alignment.of(number)
      if alignment is none or not number.is_power_of_two() {
        fail words.mistake("an alignment is a power of two from 1 to 65536")
      }
    } else {
      fail words.mistake(expected)
    }
  }

  Piece { name, bank, alignment: alignment else 1 }
}

fn parse_edit(take words: Words, take code: Code) -> Edit {
  proved require code.bytes.size > 0
  claim if succeeds { result.is_well_formed() }

  expected = "expected `edit ADDRESS [was BYTES]`"
  start = words.number() else fail words.mistake(expected)
  if start + code.bytes.size > span.max_game_size {
    fail words.mistake("this edit goes past the console's last address")
  }

  keyword = words.next() else return Edit { start, code }
  if keyword != "was" { fail words.mistake(expected) }
  var was = List<u8>()
  while words.next() is some(word) {
    if not add_literal(word, edit was) { fail words.mistake(expected) }
  }

  if was.size != code.bytes.size {
    fail words.mistake("`was` has {was.size.with_noun("byte")}, but the edit has {code.bytes.size}")
  }

  Edit { start, expected: was, code }
}

fn parse_code(section: Section, numbers: Map<Text, Size>) -> Code {
  claim if succeeds { result.bytes.size > 0 }

  var code = Code {}
  for line in section.lines {
    var words = copy line
    while words.next() is some(word) {
      if add_literal(word, edit code.bytes) { continue }
      (form, name) = parse_reference(word) else fail words.mistake(
        "expected pairs of hex digits, a string or a reference, but found {word}"
      )

      part = numbers.get(name) else fail words.mistake("no piece is named {name}")
      code.references.push(Reference { at: code.bytes.size, form, part })
      code.bytes.grow_by(form.width, 0)
    }
  }

  if code.bytes.is_empty() {
    fail section.heading.mistake("there are no bytes below this line")
  }

  code
}

// Reads a word such as bank(tiles).
fn parse_reference(word: Str) -> (Form, Str)? {
  (form, rest) = word.cut('(')
  (try Form.from_name(form), try (try rest).strip_suffix(")"))
}

// Adds the bytes of a string, or of pairs of hex digits. If the word is neither, it adds nothing.
fn add_literal(word: Str, edit bytes: List<u8>) -> Bool {
  claim bytes.size >= old bytes.size

  if word.starts_with("\"") {
    bytes.extend(word[1..word.size - 1])
    return true
  }

  if word.size % 2 != 0 { return false }
  size_before = bytes.size
  for at in 0..word.size by 2 {
    (some(high), some(low)) = (word[at].to_digit(16), word[at + 1].to_digit(16)) else {
      bytes.truncate(size_before)
      return false
    }

    bytes.push(u8(high * 16 + low))
  }

  true
}
