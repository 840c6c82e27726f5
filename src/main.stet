// The command line, and all of the program's input and output.
import cli
import io
import ./add_on { AddOn }
import ./cartridge { Area, Cartridge }
import ./messages
import ./declaration
import ./patch
import ./space_map
import ./span { Span }
import ./survey

// Installs and removes add-ons in a cartridge image.
type Command =
  // make an image of a game, and declare its filler
  | create(image: cli.File, game: cli.File, Create)
  // declare more filler in an image, or correct an area's filler byte
  | declare(image: cli.File, Declare)
  // print the space map, and any conflicting edits
  | map(image: cli.File)
  // install an add-on
  | install(image: cli.File, add_on: cli.File)
  // replace an add-on with the same version or a later one
  | upgrade(image: cli.File, add_on: cli.File)
  // remove an add-on, and put back all that it changed
  | remove(image: cli.File, name: Text, Remove)

data Create {
  bank_size: Text,     // the size of a bank in bytes
  filler: List<Text>,  // an unused area, and its filler byte if that isn't 0xff
}

data Declare {
  filler: List<Text>,  // an unused area, and its filler byte if that isn't 0xff
} where not filler.is_empty(), "--filler is needed at least once"

data Remove {
  force: Bool,  // remove what's left of it, even if something has overwritten a part
}

Command is cli.Cli
Remove is cli.Cli

Create is cli.Cli {
  bank_size as "--bank-size SIZE", filler as "--filler START..END[:BYTE]"
}

Declare is cli.Cli { filler as "--filler START..END[:BYTE]" }

const exit_refused: u8 = 1
const exit_bad_input: u8 = 2
const exit_output_lost: u8 = 3

// Files are only written by these two calls, which save the whole of one or nothing.
claim never uses files except [files.read, io.update, io.save_new]

// Ends the run with an exit code and a message.
data Stop { code: u8, message: Text }

fn bad_input(take message: Text) -> Stop { Stop { code: exit_bad_input, message } }

fn refused(take message: Text) -> Stop { Stop { code: exit_refused, message } }

fn parse_area(text: Str) -> Area? {
  (range, byte) = text.cut(':')
  (first, last) = range.cut_text("..")
  start = try span.parse_number(first)
  end = try span.parse_number(try last)
  if end < start { return none }
  Area { span: Span { start, end }, filler: try u8.of(try span.parse_number(byte else "0xff")) }
}

fn parse_areas(texts: [Text]) -> List<Area> {
  texts.map(text => {
    parse_area(text) else fail bad_input("--filler {text}: expected START..END or START..END:BYTE")
  })
}

fn create(image: Path, game: Path, options: Create) -> Text {
  bank_size = span.parse_number(options.bank_size)
    else fail bad_input("--bank-size: {cartridge.Invalid.bad_bank_size}")

  areas = parse_areas(options.filler)
  contents = io.read(game, span.max_game_size)
  created = Cartridge.new(contents, bank_size, areas) catch e { fail bad_input("{game}: {e}") }
  io.save_new(image, created.encode())
  space_map.draw(created, survey.of(created))
}

fn decode_image(image: Path, contents: [u8]) -> Cartridge {
  cartridge.decode(contents) catch e { fail bad_input("{image}: {e}") }
}

fn map(image: Path) -> Text {
  claim never uses files except [files.read]

  current = decode_image(image, io.read(image, cartridge.max_image_size))
  space_map.draw(current, survey.of(current))
}

fn read_add_on(file: Path) -> AddOn {
  claim if succeeds { result.is_well_formed() }

  add_on.parse(io.read_text(file)) catch add_on.Mistake(e) {
    fail bad_input("{file}:{e.line_number}: {e.message}")
  }
}

// Every change to an image goes through here. Runs take turns, and the file is replaced whole, or
// not at all if `change` fails. Returns the report of the change.
fn change_image<E>(
  image: Path,
  change: readonly fn(Cartridge) -> (Cartridge, Text) fails E,
) -> Text {
  var report = ""
  io.update(image, max_bytes: cartridge.max_image_size, contents => {
    (changed, summary) = change(decode_image(image, contents else fail io.error(image, :missing)))
    report = summary
    changed.encode()
  })

  report
}

fn declare(image: Path, options: Declare) -> Text {
  areas = parse_areas(options.filler)
  change_image(image, before => {
    after = declaration.declare(before, areas)
    (after, space_map.draw(after, survey.of(after)))
  }) catch declaration.CannotDeclare(e) {
    if e is :invalid(mistake) { fail bad_input("{image}: {mistake}") }
    fail refused(messages.cannot_declare(e))
  }
}

fn with_totals(take changed: Cartridge, summary: Str) -> (Cartridge, Text) {
  report = "{summary}{space_map.totals(changed, survey.of(changed))}\n"
  (changed, report)
}

fn install(image: Path, new: AddOn, is_upgrade: Bool) -> Text {
  proved require new.is_well_formed()

  change_image(image, before => {
    installed = if is_upgrade { patch.upgrade(before, new) } else { patch.install(before, new) }
    with_totals(installed.cartridge, messages.installed(new, installed.contents))
  }) catch patch.CannotInstall(e) {
    fail refused(messages.cannot_install(new, e))
  }
}

fn remove(image: Path, name: Str, options: Remove) -> Text {
  change_image(image, before => {
    if not options.force {
      return with_totals(patch.remove(before, name), messages.removed(name, []))
    }

    removed = patch.remove_remains(before, name)
    with_totals(removed.cartridge, messages.removed(name, removed.damage))
  }) catch patch.CannotRemove(e) {
    fail refused(messages.cannot_remove(name, e))
  }
}

// Returns what to print.
fn run(command: Command) -> Text fails Stop {
  match command {
    :create(image, game, options) => create(image.path(), game.path(), options)
    :declare(image, options) => declare(image.path(), options)
    :map(image) => map(image.path())
    :install(image, file) => install(image.path(), read_add_on(file.path()), is_upgrade: false)
    :upgrade(image, file) => install(image.path(), read_add_on(file.path()), is_upgrade: true)
    :remove(image, name, options) => remove(image.path(), name, options)
  } catch io.Error(e) {
    fail bad_input(e.unquoted())
  }
}

fn report_error(code: u8, message: Str) -> u8 {
  io.print_error("cartpatch: {message}")
  code
}

fn main() -> u8 {
  command = cli.read<Command>("cartpatch") catch e { return cli.report(e) }
  output = run(command) catch stop { return report_error(stop.code, stop.message) }
  io.write_stdout(output) catch e {
    return report_error(exit_output_lost, "the work was done, but its report was lost: {e}")
  }

  0
}
