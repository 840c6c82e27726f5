// These tests run the real main on a simulated machine.
import server/scenarios { CommandResult, read_file_bytes, run_command, write_file }

const create_image = "create cart game --bank-size 256 --filler 0x80..0x180 --filler 448..512:0"

// A game of two banks. It has filler at 0x40..0x180, and a different filler at its end.
fn game() -> List<u8> {
  List.filled_by(512, at => if 0x40 <= at < 0x180 {
    0xff
  } else if at >= 448 {
    0
  } else {
    u8(at % 64)
  })
}

fn with_game(scene: fn()) {
  scenarios.run(main, autostart: false, () => {
    write_file("game", game())
    scene()
  })
}

fn image() -> List<u8> { read_file_bytes("cart") else panic("there's no image") }

fn failure(exit_code: Int, message: Str) -> CommandResult {
  CommandResult { exit_code, stderr: "cartpatch: {message}\n" }
}

test "create puts a header before the game, and never replaces a file" with scenarios {
  with_game(() => {
    expect run_command(create_image).exit_code == 0
    created = image()
    expect cartridge.decode(created).game == game()
    expect cartridge.decode(created).areas.map(area => area.filler) == [0xff, 0]

    expect run_command("create cart game --bank-size 512") == failure(2, "cart: it already exists")
    expect image() == created
  })
}

test "create says what's wrong with its options" with scenarios {
  with_game(() => {
    area = each("9", "9..3", "1..2:256", "1..")
    expect run_command("create cart game --bank-size 256 --filler {area}")
      == failure(2, "--filler {area}: expected START..END or START..END:BYTE")
    expect run_command("create cart game --bank-size 1024")
      == failure(2, "game: the game's size isn't a whole number of banks")
    expect read_file_bytes("cart") is none
  })
}

test "map prints what create did, and refuses other files" with scenarios {
  with_game(() => {
    created = run_command(create_image)
    expect created.stdout.ends_with("\n320 of 320 filler bytes free, and at most 128 in a row\n")
    expect run_command("map cart") == created
    expect run_command("map game") == failure(2, "game: this isn't a cartridge image")
    expect run_command("map other") == failure(2, "other: no such file or folder")
  })
}
