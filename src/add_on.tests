test "every part of the format" {
  parsed = parse("""
    # A comment
    addon ann/jump 0x10

    edit 0x20 was eaea "a"  # Edits are put in order.
      4C offset(main)
    piece main align 4 bank 2
      a9 01ff bank(words)
      address(main)
    piece words
      "a # b" 00# done
    edit 7
      60
    """)

  expect parsed.name == "ann/jump" and parsed.version == 16
  expect parsed.parts == [
    :piece(Piece {
      name: "main",
      bank: 2,
      alignment: 4,
      code: Code {
        bytes: [0xa9, 1, 0xff, 0, 0, 0, 0],
        references: [
          Reference { at: 3, form: :bank, part: 1 },
          Reference { at: 4, form: :address, part: 0 },
        ],
      },
    }),
    :piece(Piece { name: "words", code: Code { bytes: ['a', ' ', '#', ' ', 'b', 0] } }),
    :change(Change { start: 7, code: Code { bytes: [0x60] } }),
    :change(Change {
      start: 0x20,
      expected: some([0xea, 0xea, 'a']),
      code: Code { bytes: [0x4c, 0, 0], references: [Reference { at: 1, form: :offset, part: 0 }] },
    }),
  ]
}

test "every part of a hook" {
  parsed = parse("""
    addon a 1
    hook then 0x20 bank 2 was 01 "a" then ea6b "!"  # Hooks are put in order with the edits.
      offset(first)
    edit 0x10
      bank(then)
    hook first 7
      bank(code)
    piece code
      60
    """)

  expect parsed.parts == [
    :piece(Piece { name: "code", code: Code { bytes: [0x60] } }),
    :change(Change {
      start: 7,
      code: Code { bytes: [0], references: [Reference { at: 0, form: :bank, part: 0 }] },
      hook: Hook { name: "first" },
    }),
    :change(Change {
      start: 0x10,
      code: Code { bytes: [0], references: [Reference { at: 0, form: :bank, part: 3 }] },
    }),
    :change(Change {
      start: 0x20,
      expected: some([1, 'a']),
      code: Code { bytes: [0, 0], references: [Reference { at: 0, form: :offset, part: 1 }] },
      hook: Hook { name: "then", bank: 2, then: [0xea, 0x6b, '!'] },
    }),
  ]
}

test "a file from Windows" {
  expect parse("\u{feff}addon a 1\r\npiece p\r\n\t00\r\n") == parse("addon a 1\npiece p\n00")
}

test "a comment that ends with a lone CR doesn't swallow the next line" {
  parsed = parse("addon a 1\npiece p\n01 02 # first\r03 04\n05\n")
  expect parsed.parts[0] is :piece(piece) and piece.code.bytes == [1, 2, 3, 4, 5]
}

fn mistake_in(text: Str) -> Text {
  _ = parse(text) catch e { return "{e.line_number}: {e.message}" }
  "none"
}

test "mistakes in the title" {
  expect mistake_in(each("", "piece p", "addon a 1 2")) == "1: expected `addon NAME VERSION`"
  expect mistake_in(each("addon a", "addon a 65536")) == "1: expected a version from 0 to 65535"
  expect mistake_in("addon a! 1").starts_with("1: a name has")
  expect mistake_in("addon a 1") == "1: there are no pieces, edits or hooks"
}

table Wrong      | text: Str                   | message: Str {
  no_section     | "00"                        | "2: expected `piece`, `edit` or `hook`"
  empty          | "piece p\n\"\""             | "2: there are no bytes below this line"
  same_name      | "piece p\n00\npiece p\n00"  | "4: two pieces are named p"
  no_name        | "piece\n00"                 | "2: expected `piece NAME"
  bad_name       | "piece p!\n00"              | "2: expected `piece NAME"
  two_banks      | "piece p bank 1 bank 2\n00" | "2: expected `piece NAME"
  large_bank     | "piece p bank 256\n00"      | "2: a bank's number"
  odd_alignment  | "piece p align 3\n00"       | "2: an alignment is"
  zero_alignment | "piece p align 0\n00"       | "2: an alignment is"
  odd_digits     | "piece p\n00 123"           | "3: expected pairs of hex digits"
  not_hex        | "piece p\n12zz"             | "3: expected pairs of hex digits"
  open_string    | "piece p\n\"ab"             | "3: a string has no closing quote"
  unknown_piece  | "piece p\nbank(q)"          | "3: no piece or hook is named q"
  no_address     | "edit\n00"                  | "2: expected `edit ADDRESS"
  too_far        | "edit 0xffffff\n00 00"      | "2: this edit goes past"
  bad_was        | "edit 1 was 0g\n00"         | "2: expected `edit ADDRESS"
  short_was      | "edit 1 was 00\n00 00"      | "2: `was` has 1 byte, but the edit has 2"
  overlap        | "edit 2\n00\nedit 1\n00 00" | "2: this edit overlaps the one at 0x000001..0x000003"
}

test "mistakes in a piece or an edit" {
  wrong = each(Wrong.all)
  expect mistake_in("addon a 1\n{wrong.text}").starts_with(wrong.message)
}

table WrongHook | text: Str                      | message: Str {
  empty         | "hook h 1"                     | "2: there are no bytes below this line"
  no_name       | "hook\n00"                     | "2: expected `hook NAME ADDRESS"
  bad_name      | "hook h! 1\n00"                | "2: expected `hook NAME ADDRESS"
  no_address    | "hook h\n00"                   | "2: expected `hook NAME ADDRESS"
  open_string   | "hook h \"1\n00"               | "2: a string has no closing quote"
  too_far       | "hook h 0xffffff\n0000"        | "2: this hook goes past"
  large_bank    | "hook h 1 bank 256\n00"        | "2: a bank's number"
  late_bank     | "hook h 1 was 00 bank 1\n00"   | "2: expected `hook NAME ADDRESS"
  late_was      | "hook h 1 then 00 was 00\n00"  | "2: expected `hook NAME ADDRESS"
  aligned       | "hook h 1 align 2\n00"         | "2: expected `hook NAME ADDRESS"
  short_was     | "hook h 1 was then 00\n00"     | "2: `was` has 0 bytes, but the hook has 1"
  no_then       | "hook h 1 then\n00"            | "2: `then` has no bytes"
  empty_then    | "hook h 1 then \"\"\n00"       | "2: `then` has no bytes"
  reference     | "hook h 1 then 00 bank(h)\n00" | "2: `then` can't have a reference"
  edit_then     | "edit 1 was 00 then 00\n00"    | "2: expected `edit ADDRESS"
  edit_bank     | "edit 1 bank 0\n00"            | "2: expected `edit ADDRESS"
  same_name     | "hook h 1\n00\nhook h 2\n00"   | "4: two pieces or hooks are named h"
  after_piece   | "piece h\n00\nhook h 2\n00"    | "4: two pieces or hooks are named h"
  before_piece  | "hook h 2\n00\npiece h\n00"    | "4: two pieces or hooks are named h"
  same_site     | "hook g 1\n00\nhook h 1\n00"   | "4: this hook overlaps the one at 0x000001"
  over_edit     | "edit 1\n00\nhook h 1\n00"     | "4: this hook overlaps the edit at 0x000001"
  under_edit    | "edit 2\n00\nhook h 1\n0000"   | "2: this edit overlaps the hook at 0x000001"
}

test "mistakes in a hook" {
  wrong = each(WrongHook.all)
  expect mistake_in("addon a 1\n{wrong.text}").starts_with(wrong.message)
}

test "of several mistakes, names come first, then pieces, then edits and hooks, and then overlaps" {
  // Each is a section with one mistake, and that section once it's mended.
  sections: List<(Text, Text)> = [
    ("edit 1\n00", "edit 9\n00"),
    ("edit 7 was\n00", "edit 7\n00"),
    ("hook h 0 then\n00 00", "hook h 0\n00 00"),
    ("piece p\nzz", "piece p\n00"),
    ("piece q align 3\n00", "piece q\n00"),
    ("hook p 5\n00", "hook g 5\n00"),
  ]
  var text = "addon a 1\n{sections.map(section => section.0).join("\n")}"
  for at in [4, 5, 3, 1, 2, 0] {
    line = 2 + 2 * at + Int(at == 3)
    expect mistake_in(text).starts_with("{line}: ")
    text = text.replace(sections[at].0, sections[at].1)
  }

  expect mistake_in(text) == "none"
}

test "any words in any order are read or refused, with no panic" (picks: List<u8>) {
  words = [
    "\npiece p", "\nedit 1", "\n", "was", "bank", "align", "2", "00", "\"", "é", "#", "bank(p)",
    "(", "\nhook h 1", "\nhook", "then", "bank(h)",
  ]
  var text = "addon a 1\n"
  for pick in picks { text.add(" {words[Int(pick) % words.size]}") }
  _ = mistake_in(text)
}

table Ending | text: Str {
  lf         | "\n"
  cr_lf      | "\r\n"
  cr         | "\r"
}

table Line  | text: Str    | bytes: Str {
  empty     | ""           | ""
  blank     | " \t"        | ""
  comment   | "# 41"       | ""
  digits    | "41 42"      | "AB"
  commented | "43# 44"     | "C"
  string    | " \"d # e\"" | "d # e"
}

// Gives each line its ending. Returns the text, and how many lines it has.
fn saved_with(lines: [(Str, Ending)]) -> (Text, Int) {
  var text = "", count = 0
  for (line, ending) in lines {
    // An LF right after a CR is the rest of that line's ending.
    if not (text.ends_with("\r") and line.is_empty() and ending == :lf) { count += 1 }
    text.add("{line}{ending.text}")
  }

  (text, count)
}

test "every byte is read, and every line counted, however each line ends" (
  endings: [Ending; 5],
  body: List<(Line, Ending)>,
) {
  var lines: List<(Str, Ending)> = [
    ("addon a 1", endings[0]),
    ("edit 4 was 00", endings[1]),
    ("bank(p)", endings[2]),
    ("piece p bank 1", endings[3]),
    ("00", endings[4]),
  ]
  var bytes: List<u8> = [0]
  for (line, ending) in body {
    lines.push((line.text, ending))
    bytes.extend(line.bytes)
  }

  (text, count) = saved_with(lines)
  parsed = parse(text)
  expect parsed.parts[0] is :piece(piece) and piece.code.bytes == bytes
  expect parsed == parse(lines.map(((line, _)) => line).join("\n"))

  ending = each(Ending.all)
  expect mistake_in("{text}\"one{ending.text}two\"") == "{count + 1}: a string has no closing quote"
  expect mistake_in("{text}zz{ending.text}")
    == "{count + 1}: expected pairs of hex digits, a string or a reference, but found zz"
}
