// `upgrade`.
import server/scenarios { write_file }
import ../cartridge
import ../main {
  create_with_wrong_filler, expect_refusal, expect_success, image, jump, output_of, pieces_of,
  with_game, with_image,
}
import ./saved { game_over, with_ann_in_a_margin }

test "an upgrade replaces the old version, or else keeps it" with scenarios {
  with_image(() => {
    before = image()
    write_file("jump2", jump.replace("jump 1", "jump 2").replace("01 60", "02 ea 60"))
    write_file("jump3", "addon jump 3\n{pieces_of(3, 100)}")
    expect_refusal(
      "upgrade cart jump2",
      "install jump",
      "there's no version of it to upgrade: use `install`",
    )

    expect_success("install cart jump")
    expect output_of("upgrade cart jump2").starts_with("installed jump version 2\n")
    expect_success("upgrade cart jump2")
    expect_refusal("upgrade cart jump", "install jump", "version 2 is installed, which is newer")
    expect_refusal(
      "upgrade cart jump3",
      "install jump",
      "it needs 378 bytes with its tags, and only 320 are free",
    )

    expect_success("remove cart jump")
    expect image() == before
  })
}

test "an upgrade of the same size stays where it is, and a larger one moves" with scenarios {
  with_game(() => {
    create_with_wrong_filler()
    expect_success("declare cart --filler 0x40..0xa0:0x2d")
    write_file("ann", "addon ann 2\npiece words\n  \"Push start\"\n")
    expect output_of("upgrade cart ann") == """
      installed ann version 2
        0x000119..0x000123  piece words
      317 of 352 filler bytes free, and at most 221 in a row

      """

    write_file("ann", "addon ann 3\npiece words\n  \"Press start\"\n")
    expect output_of("upgrade cart ann") == """
      installed ann version 3
        0x000059..0x000064  piece words
      316 of 352 filler bytes free, and at most 256 in a row

      """
  })
}

test "an upgrade leaves the margin, or else keeps the old version" with scenarios {
  with_game(() => {
    write_file("cart", with_ann_in_a_margin())
    write_file("ann", "addon ann 2\n{pieces_of(1, 151)}")
    expect_refusal(
      "upgrade cart ann",
      "install ann",
      "no hole has room for the piece p0, which needs 176 bytes with its tag",
    )

    write_file("ann", "addon ann 2\n{pieces_of(1, 150)}")
    expect output_of("upgrade cart ann").contains("0x00006a..0x000100  piece p0")
    expect cartridge.decode(image()).game[..0x51] == game_over()[..0x51]
  })
}
