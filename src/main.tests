// Runs the real main on a simulated machine. The tests of each command are in commands/, and use
// these helpers. Those at the end are of how every command saves an image.
import server/scenarios {
  CommandResult, check_all_or_nothing, check_concurrent, read_file_bytes, run_command, write_file,
}

// Runs a command that has to succeed, and to print no error.
pub fn output_of(command: Str) -> Text {
  done = run_command(command)
  expect done.exit_code == 0 and done.stderr.is_empty()
  done.stdout
}

pub fn expect_success(command: Str) { _ = output_of(command) }

pub fn failure(exit_code: Int, message: Str) -> CommandResult {
  CommandResult { exit_code, stderr: "cartpatch: {message}\n" }
}

// Runs a command that has to be refused for these reasons, and to leave the image alone.
pub fn expect_refusal(command: Str, action: Str, reasons: Str) {
  before = image()
  expect run_command(command) == failure(1, "can't {action}, so nothing was changed:\n  {reasons}")
  expect image() == before
}

pub fn image() -> List<u8> { read_file_bytes("cart") else panic("there's no image") }

// Changes a byte of the game, as a hex editor would.
pub fn poke(address: Size, byte: u8) {
  var bytes = image()
  bytes[bytes.size - 512 + address] = byte
  write_file("cart", bytes)
}

pub const create_image = "create cart game --bank-size 256 --filler 0x80..0x180 --filler 448..512:0"

// A game of two banks. It has filler at 0x40..0x180, and a different filler at its end.
pub fn game() -> List<u8> {
  List.filled_by(512, at => if 0x40 <= at < 0x180 {
    0xff
  } else if at >= 448 {
    0
  } else {
    u8(at % 64)
  })
}

pub fn with_game(scene: fn()) {
  scenarios.run(main, autostart: false, () => {
    write_file("game", game())
    scene()
  })
}

pub const jump = "addon jump 1\npiece code\n  a9 01 60\nedit 4 was 04 05 06\n  20 offset(code)\n"
const music = "addon music 1\npiece tune bank 1\n  \"la la\"\nedit 7\n  bank(tune)\n"

pub fn with_image(scene: fn()) {
  with_game(() => {
    write_file("jump", jump)
    write_file("music", music)
    expect_success(create_image)
    scene()
  })
}

// Makes an image of a game whose filler is dots from 0x40 on, and returns its map.
pub fn create_with_dots(contents: [u8]) -> Text {
  write_file("dots", contents)
  output_of("create cart dots --bank-size 256 --filler 0x40..{contents.size}:0x2e")
}

// Makes an image whose first area has dashes, but was declared without its filler byte. ann has a
// piece of 10 bytes in the second.
pub fn create_with_wrong_filler() {
  write_file("game", concat(["g".repeat(64), "-".repeat(96), "g".repeat(96), ".".repeat(256)]))
  areas = "--filler 0x40..0xa0 --filler 0x100..0x200:0x2e"
  expect output_of("create cart game --bank-size 256 {areas}") == """
    bank   0  ................????????????????????????........................
    bank   1  ________________________________________________________________
              . game   _ free   ? untagged   # taken

    0x000040..0x0000a0   96  untagged data
    0x000100..0x000200  256  free

    256 of 352 filler bytes free, and at most 256 in a row

    """

  write_file("ann", "addon ann 1\npiece words\n  \"Pres start\"\n")
  expect output_of("install cart ann") == """
    installed ann version 1
      0x000119..0x000123  piece words
    221 of 352 filler bytes free, and at most 221 in a row

    """
}

pub fn pieces_of(count: Int, size: Size) -> Text {
  List.filled_by(count, i => "piece p{i}\n{"00".repeat(size)}\n").join("")
}

// These run on an image that has version 1 of jump.
table Change | arguments: Str {
  install    | "install cart music"
  clash      | "install cart dash"
  upgrade    | "upgrade cart jump2"
  remove     | "remove cart jump"
  map        | "map cart"
  declare    | "declare cart --filler 0x40..0x80"
  cover      | "declare cart --filler 7..0x41"  // This overlaps that area, and music's edit.
}

fn with_jump(scene: fn()) {
  with_image(() => {
    write_file("jump2", jump.replace("jump 1", "jump 2"))
    write_file("dash", "addon dash 1\nedit 7\n00")  // This conflicts with music.
    expect_success("install cart jump")
    scene()
  })
}

test "two runs at once act as if one came after the other" (first: Change, second: Change)
    with scenarios {
  with_jump(() => check_concurrent(first.arguments, second.arguments))
}

test "after a kill, a power loss or a disk fault, the image is the old one or the new"
    with scenarios {
  change = each(Change.install, Change.upgrade, Change.remove, Change.declare)
  with_jump(() => check_all_or_nothing(change.arguments))
}

test "create leaves a whole image or none" with scenarios {
  with_game(() => check_all_or_nothing(create_image))
}
