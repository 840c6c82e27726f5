// The command line, and all of the program's input and output.
import cli
import io
import system
import ./cartridge { Area, Cartridge }
import ./space_map
import ./span { Span }
import ./survey

// Installs and removes add-ons in a cartridge image.
type Command =
  // make an image of a game, and declare its filler
  | create(image: cli.File, game: cli.File, Create)
  // print the space map
  | map(image: cli.File)

data Create {
  bank_size: Text,     // the size of a bank in bytes
  filler: List<Text>,  // an unused area, and its filler byte if that isn't 0xff
}

Command is cli.Cli

Create is cli.Cli {
  bank_size as "--bank-size SIZE", filler as "--filler START..END[:BYTE]"
}

const exit_bad_input: u8 = 2
const exit_output_lost: u8 = 3

// Ends the run with an exit code and a message.
data Stop { code: u8, message: Text }

fn bad_input(take message: Text) -> Stop { Stop { code: exit_bad_input, message } }

fn parse_area(text: Str) -> Area? {
  (range, byte) = text.cut(':')
  (first, last) = range.cut_text("..")
  start = try span.parse_number(first)
  end = try span.parse_number(try last)
  if end < start { return none }
  Area { span: Span { start, end }, filler: try u8.of(try span.parse_number(byte else "0xff")) }
}

fn create(image: Path, game: Path, options: Create) -> Text {
  bank_size = span.parse_number(options.bank_size)
    else fail bad_input("--bank-size: {cartridge.Invalid.bad_bank_size}")

  areas = options.filler.map(text => {
    parse_area(text) else fail bad_input("--filler {text}: expected START..END or START..END:BYTE")
  })

  contents = io.read(game, span.max_game_size)
  created = Cartridge.new(contents, bank_size, areas) catch e { fail bad_input("{game}: {e}") }
  io.save_new(image, created.encode())
  space_map.draw(created, survey.of(created))
}

fn decode_image(image: Path, contents: [u8]) -> Cartridge {
  cartridge.decode(contents) catch e { fail bad_input("{image}: {e}") }
}

fn map(image: Path) -> Text {
  current = decode_image(image, io.read(image))
  space_map.draw(current, survey.of(current))
}

// Returns what to print.
fn run(command: Command) -> Text fails Stop {
  match command {
    :create(image, game, options) => create(image.path(), game.path(), options)
    :map(image) => map(image.path())
  } catch io.Error(e) {
    fail bad_input(e.unquoted())
  }
}

fn report_error(code: u8, message: Str) -> u8 {
  io.report(code, "cartpatch: {system.unquoted_line(message)}")
}

fn main() -> u8 {
  command = cli.read<Command>("cartpatch") catch e { return cli.report(e) }
  output = run(command) catch stop { return report_error(stop.code, stop.message) }
  io.write_stdout(output) catch e {
    return report_error(exit_output_lost, "the work was done, but its report was lost: {e}")
  }

  0
}
