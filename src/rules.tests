// Runs generated histories of installs, upgrades and removals, and checks the rules in NOTES.md
// after each step. The model reads the image a byte at a time, and shares no code with the tool.
import codec
import ./add_on
import ./cartridge { Cartridge }
import ./patch
import ./samples { area, cartridge_with, tagged }
import ./span { Span }

type Author = ann | bob | cat
type Content = counting | filler | forgeries
type Length = Int where 1 <= it <= 60
type Few = Int where 0 <= it <= 3
type Target = Int where 0 <= it <= 20

data PiecePlan { length: Length, content: Content, alignment_bits: Few }
data Plan { author: Author, first: PiecePlan, second: PiecePlan?, target: Target? }
type Step = install(Plan) | upgrade(Plan) | remove(Author)

// What the model knows of an installed add-on.
data Present { plan: Plan, pieces: List<Span> }

const edit_size = 4

fn is_declared(at: Int) -> Bool { 150 <= at < 420 or 700 <= at < 860 }

// There's undeclared filler beside the first area, and a false tag in the second.
fn original() -> Cartridge {
  var start = cartridge_with([area(150, 420), area(700, 860, 0)])
  start.write(420, List.filled(200, u8(0xff)))
  start.write(724, tagged(0, "old"))
  start
}

fn PiecePlan.bytes(self) -> List<u8> {
  match @content {
    :counting => List.filled_by(@length, i => u8(i + 1))
    :filler => List.filled(@length, u8(0xff))
    // This is valid where the first piece in an empty image often goes.
    :forgeries => tagged(175, List.filled(@length, u8(0)))
  }
}

fn Plan.pieces(self) -> List<PiecePlan> {
  if @second is some(second) { [@first, second] } else { [@first] }
}

fn Plan.edits(self, at: Int) -> Bool { @target is some(start) and start <= at < start + edit_size }

fn Plan.text(self) -> Text {
  var text = "addon {@author} 1\n"
  for i, piece in @pieces() {
    text.add("piece p{i} align {1 << piece.alignment_bits}\n{codec.hex(piece.bytes())}\n")
  }

  if @target is some(start) { text.add("edit {start}\nee address(p0)\n") }
  text
}

// Whose tag or body each byte is. This knows where the pieces are, and finds an edit's record by
// its kind and its owner's name, which no piece here imitates.
fn owners_of(game: [u8], present: Map<Author, Present>) -> List<Author?> {
  var owners: List<Author?> = List.filled(game.size, none)
  for author, add_on in present {
    var extents = add_on.pieces.map(piece => (piece.start - 25, Int(piece.end)))
    for at in 0..game.size - 29 {
      if game[at..at + 4] == "TAGE".bytes and game[at + 26..at + 29] == author.name.bytes {
        extents.push((at, at + 33 + edit_size))
      }
    }

    expect extents.size == add_on.pieces.size + Int(add_on.plan.target is not none)
    for (start, end) in extents {
      expect start / 256 == (end - 1) / 256
      for at in start..end {
        expect owners[at] is none
        owners[at] = author
      }
    }
  }

  owners
}

fn check_rules(game: [u8], clean: [u8], present: Map<Author, Present>) {
  owners = owners_of(game, present)
  for at in 0..game.size {
    if owners[at] is not none {
      expect is_declared(at) and clean[at] == if at < 700 { 0xff } else { 0 }
    } else if game[at] != clean[at] {
      expect present.any((_, add_on) => add_on.plan.edits(at))
    }
  }

  for _, add_on in present {
    for i, piece in add_on.plan.pieces() {
      place = add_on.pieces[i]
      expect game[place.start..place.end] == piece.bytes()
      expect place.start % (1 << piece.alignment_bits) == 0
    }

    if add_on.plan.target is some(start) {
      address = add_on.pieces[0].start
      expect game[start..start + edit_size] == [0xee, u8(address % 256), u8(address / 256), 0]
    }
  }
}

fn has_conflict(plan: Plan, present: Map<Author, Present>) -> Bool {
  present.any((author, other) => {
    author != plan.author and any at in 0..30 { plan.edits(at) and other.plan.edits(at) }
  })
}

fn try_plan(
  plan: Plan,
  is_upgrade: Bool,
  edit current: Cartridge,
  edit present: Map<Author, Present>,
) {
  new = add_on.parse(plan.text())
  is_allowed = present.has(plan.author) == is_upgrade
  installed = (if is_upgrade {
    patch.upgrade(current, new)
  } else {
    patch.install(current, new)
  }) catch e {
    if not is_allowed {
      expect e is :already_installed(_) | :nothing_to_upgrade
    } else if has_conflict(plan, present) {
      expect e is :conflicts(_)
    } else {
      // Any plan with one piece fits in an empty image.
      expect e is :no_room(_) and not (present.is_empty() and plan.second is none)
    }

    return
  }

  expect is_allowed and not has_conflict(plan, present)
  present[plan.author] = Present { plan, pieces: installed.pieces }
  current = installed.cartridge
}

test "the rules hold through any history, and it can all be undone" (steps: List<Step>) {
  clean = original()
  var current = original(), present = Map<Author, Present>()
  for step in steps {
    match step {
      :install(plan) => try_plan(plan, false, edit current, edit present)
      :upgrade(plan) => try_plan(plan, true, edit current, edit present)
      :remove(author) => if present.swap_remove(author) is not none {
        current = patch.remove(current, author.name)
      } else {
        expect patch.remove(current, author.name) fails :not_installed
      }
    }

    check_rules(current.game, clean.game, present)
  }

  for author, _ in present { current = patch.remove(current, author.name) }
  expect current.encode() == clean.encode()
}
