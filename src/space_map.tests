import ./samples { area, cartridge_with, tagged }

test "a map with each kind of region" {
  var cartridge = cartridge_with([area(128, 384)])
  cartridge.write(160, tagged(160, "123456789"))
  cartridge.write(320, tagged(160, "123456789"))
  expect draw(cartridge, survey.of(cartridge)) == """
    bank   0  ................................________########________________
    bank   1  ______________????????????______................................
    bank   2  ................................................................
    bank   3  ................................................................
              . game   _ free   ? untagged   # taken

    0x000080..0x0000a0  32  free
    0x0000a0..0x0000c0  32  a: a piece at 0x0000b7..0x0000c0
    0x0000c0..0x000100  64  free
    0x000100..0x000138  56  free
    0x000138..0x000168  48  untagged data, with 1 false tag
    0x000168..0x000180  24  free

    a version 1: 1 piece and 0 edits, in 32 bytes

    176 of 256 filler bytes free, and at most 64 in a row

    """
}

test "a game with no filler has a map too" {
  cartridge = cartridge_with([])
  expect draw(cartridge, survey.of(cartridge))
    .ends_with("# taken\n\n0 of 0 filler bytes free, and at most 0 in a row\n")
}
