// What each command does about a damaged add-on, with `--force` and without.
import server/scenarios { write_file }
import ../cartridge
import ../main {
  create_with_dots, expect_refusal, expect_success, image, output_of, poke, with_game, with_image,
}
import ../samples
import ./saved { with_bob_damaged, with_clashing_edits, with_dan_damaged, with_dan_in_two_areas }

const declare_hint =
  "its other tags may be in filler that isn't declared yet, so try `declare` first"

const force_hint = "`remove --force` takes out what's left of a damaged add-on"
const copy_hint = "that may leave an edit in the game, so keep a copy of the image"
const not_undone = "wasn't undone, so the game may still use the freed space"

test "an edit that was overwritten is shown, and is only undone by force" with scenarios {
  with_image(() => {
    before = image()
    expect_success("install cart jump")
    poke(5, 0)
    conflict = "something has overwritten the edit that jump made at 0x000004..0x000007"
    expect output_of("map cart").contains("\nconflict: {conflict}\n")
    expect_refusal("remove cart jump", "remove jump", "{conflict}\n  {force_hint}")

    expect_success("install cart music")
    expect_success("remove cart music")
    expect output_of("remove cart jump --force")
      .starts_with("removed jump\n  even though {conflict}\n")
    expect image() == before
  })
}

test "two add-ons that edit the same byte are shown, and only come out by force" with scenarios {
  with_image(() => {
    // Each author installs in a clean copy, and a player applies both of their diffs.
    clean = image()
    write_file("ann", "addon ann 1\nedit 8\nea")
    write_file("bob", "addon bob 1\nedit 8\n{"ea".repeat(40)}")
    expect_success("install cart ann")
    with_ann = image()
    write_file("cart", clean)
    expect_success("install cart bob")
    write_file("cart", samples.merged(clean, with_ann, image()))

    ann = "that ann made at 0x000008..0x000009"
    bob = "that bob made at 0x000008..0x000030"
    of_ann = "the edit {ann} overlaps the one {bob}"
    of_bob = "the edit {bob} overlaps the one {ann}"
    expect_refusal("remove cart ann", "remove ann", "{of_ann}\n  {force_hint}")
    expect_refusal("upgrade cart bob", "install bob", "{of_bob}\n  {force_hint}")
    conflicts =
      output_of("map cart").lines().filter(line => line.starts_with("conflict")).sorted().join("\n")
    expect conflicts == "conflict: {of_ann}\nconflict: {of_bob}"

    expect output_of("remove cart ann --force").starts_with("removed ann\n  even though {of_ann}\n")
    expect_success("remove cart bob --force")
    expect image() == clean
  })
}

test "forcing out one of two edits that overlap puts its record over the other" with scenarios {
  with_game(() => {
    ann = "that ann made at 0x000010..0x000014"
    bob = "that bob made at 0x000012..0x000016"
    expect create_with_dots(with_clashing_edits()) == """
      bank   0  ................###################_____________________________
                . game   _ free   ? untagged   # taken

      0x000040..0x000065   37  ann: what its edit at 0x000010..0x000014 replaced
      0x000065..0x00008a   37  bob: what its edit at 0x000012..0x000016 replaced
      0x00008a..0x000100  118  free

      ann version 1: 0 pieces and 1 edit, in 37 bytes
      bob version 1: 0 pieces and 1 edit, in 37 bytes

      conflict: the edit {ann} overlaps the one {bob}
      conflict: the edit {bob} overlaps the one {ann}

      118 of 192 filler bytes free, and at most 118 in a row

      """

    expect output_of("remove cart ann --force") == """
      removed ann
        even though the edit {ann} overlaps the one {bob}
      155 of 192 filler bytes free, and at most 118 in a row

      """

    expect cartridge.decode(image()).game[0x10..0x16] == "ijorlr".bytes
  })
}

test "nothing is installed while a tag is lost" with scenarios {
  with_image(() => {
    expect_success("install cart jump")
    poke(0x80, 0)
    lost = "some of the tags of jump are missing, or don't belong together"
    reasons = "{lost}\n  {declare_hint}\n  {force_hint}\n  {copy_hint}"
    expect_refusal("install cart music", "install music", reasons)
    expect_success("remove cart jump --force")
    expect_success("install cart music")
  })
}

test "force doesn't copy a damaged record into the game" with scenarios {
  with_image(() => {
    expect_success("install cart jump")
    poke(448 + 34, 0x77)
    expect output_of("remove cart jump --force")
      .contains("the bytes that jump replaced at 0x000004..0x000007 are lost")
    expect cartridge.decode(image()).game[4..7] == [0x20, 0x9a, 0]
  })
}

test "force warns of the edits that it leaves, and so does the advice to use it" with scenarios {
  with_game(() => {
    tags_lost = "some of the tags of dan are missing, or don't belong together"
    record_lost = "the bytes that dan replaced at 0x000010..0x000014 are lost"
    expect create_with_dots(with_dan_damaged()) == """
      bank   0  ................#################_______________________________
                . game   _ free   ? untagged   # taken

      0x000040..0x000065   37  dan: what its edit at 0x000010..0x000014 replaced
      0x000065..0x000082   29  dan: a piece at 0x00007e..0x000082
      0x000082..0x000100  126  free

      dan version 1: 1 piece and 1 edit, in 66 bytes

      conflict: {tags_lost}
      conflict: {record_lost}

      126 of 192 filler bytes free, and at most 126 in a row

      """

    reasons = "{tags_lost}\n  {record_lost}\n  {declare_hint}\n  {force_hint}\n  {copy_hint}"
    expect_refusal("remove cart dan", "remove dan", reasons)
    expect output_of("remove cart dan --force") == """
      removed dan
        even though {tags_lost}
        even though {record_lost}
        its edit at 0x000010..0x000014 {not_undone}
        any edit whose tag is missing {not_undone}
      192 of 192 filler bytes free, and at most 192 in a row

      """

    expect cartridge.decode(image()).game == concat([with_dan_damaged()[..64], ".".repeat(192)])
  })
}

test "a refusal for missing tags advises declare before force, and that mends it" with scenarios {
  with_game(() => {
    write_file("game", with_dan_in_two_areas())
    write_file("bob", "addon bob 1\npiece code\n  01\n")
    expect_success("create cart game --bank-size 256 --filler 0x52..0x100:0x2e")
    lost = "some of the tags of dan are missing, or don't belong together"
    reasons = "{lost}\n  {declare_hint}\n  {force_hint}\n  {copy_hint}"
    expect_refusal("install cart bob", "install bob", reasons)

    expect_success("declare cart --filler 0x20..0x52:0x2e")
    expect output_of("install cart bob").starts_with("installed bob version 1\n")
  })
}

test "an upgrade that keeps its hook doesn't write over damage to the next" with scenarios {
  with_game(() => {
    write_file("game", with_bob_damaged())
    write_file("ann", "addon ann 2\nhook old 0xb then 26\n  \"new!\"\n")
    lost = "the bytes that bob replaced at 0x00000b..0x00000f are lost from the copy for its hook"
    expect output_of("create cart game --bank-size 256 --filler 0x52..0x100:0x2e")
      .contains("\nconflict: {lost}\n")

    advice = "{force_hint}\n  that may leave a hook in the game, so keep a copy of the image"
    expect_refusal("upgrade cart ann", "install ann", "{lost}\n  {advice}")
  })
}
