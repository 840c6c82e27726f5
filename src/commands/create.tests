// `create` and `map`.
import server/scenarios { read_file_bytes, run_command }
import ../cartridge
import ../main {
  create_image, create_with_dots, expect_success, failure, game, image, output_of, with_game,
}

test "create puts a header before the game, and never replaces a file" with scenarios {
  with_game(() => {
    expect_success(create_image)
    created = image()
    expect cartridge.decode(created).game == game()
    expect cartridge.decode(created).areas.map(area => area.filler) == [0xff, 0]

    expect run_command("create cart game --bank-size 512") == failure(2, "cart: it already exists")
    expect image() == created
  })
}

test "create says what's wrong with its options" with scenarios {
  with_game(() => {
    area = each("9", "9..3", "1..2:256", "1..")
    expect run_command("create cart game --bank-size 256 --filler {area}")
      == failure(2, "--filler {area}: expected START..END or START..END:BYTE")
    expect run_command("create cart game --bank-size 1024")
      == failure(2, "game: the game's size isn't a whole number of banks")
    expect read_file_bytes("cart") is none
  })
}

test "map prints what create did, and refuses other files" with scenarios {
  with_game(() => {
    created = output_of(create_image)
    expect created.ends_with("\n320 of 320 filler bytes free, and at most 128 in a row\n")
    expect output_of("map cart") == created
    expect run_command("map game") == failure(2, "game: this isn't a cartridge image")
    expect run_command("map other") == failure(2, "other: no such file or folder")
  })
}

test "a run of filler needs 40 bytes between data, and 32 with data on one side" with scenarios {
  with_game(() => {
    first_bank = concat([
      "g".repeat(64),
      ".".repeat(31),
      "A",
      ".".repeat(39),
      "B",
      ".".repeat(40),
      "C".repeat(80),
    ])
    second_bank = concat([".".repeat(32), "D".repeat(192), ".".repeat(32)])
    expect create_with_dots(first_bank + second_bank) == """
      bank   0  ................????????????????????______??????????????????????
      bank   1  ______????????????????????????????????????????????????????______
                . game   _ free   ? untagged   # taken

      0x000040..0x000090   80  untagged data
      0x000090..0x0000a8   24  free
      0x0000a8..0x000100   88  untagged data
      0x000100..0x000118   24  free
      0x000118..0x0001e8  208  untagged data
      0x0001e8..0x000200   24  free

      72 of 448 filler bytes free, and at most 24 in a row

      """
  })
}
