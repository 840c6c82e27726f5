# cartpatch
Installs, upgrades and removes add-ons in a cartridge image, so that authors who have never met can
share its unused space. Each piece goes behind a tag that checks itself, and records its owner, its
length and the bytes that it replaced. There's no side file: every run reads the tags again.

Build it with `stet build -o tmp/cartpatch`, and put that on your PATH.

## Try it
From this folder, with a blank game of two banks:

    head -c 2048 /dev/zero > tmp/game.bin
    cartpatch create tmp/game.cart tmp/game.bin --bank-size 1024 --filler 0x300..0x680:0
    cp tmp/game.cart tmp/clean.cart

    cartpatch install tmp/game.cart demo/jump.addon
    cartpatch install tmp/game.cart demo/title.addon
    cartpatch install tmp/game.cart demo/dash.addon    # is refused, and lists the conflict
    cartpatch map tmp/game.cart

    cartpatch upgrade tmp/game.cart demo/jump.addon
    cartpatch remove tmp/game.cart ann/double-jump
    cartpatch remove tmp/game.cart bob/title
    cmp tmp/game.cart tmp/clean.cart

The map begins like this:

    bank   0  ................................................________________
    bank   1  ############_####_______________________........................
              . game   _ free   ? untagged   # taken

    0x000300..0x000400  256  free
    0x000400..0x00042b   43  ann/double-jump: a piece at 0x000425..0x00042b
    0x00042b..0x00045c   49  ann/double-jump: what its edit at 0x000120..0x000124 replaced

The exit code is 1 if a change is refused, 2 for a bad command line or file, and 3 if the work was
done but its report couldn't be printed.

## The cartridge
An image is a header, which declares the filler areas, and then the game. A game has up to 256
banks, whose size is a power of two from 256 to 65,536 bytes. Addresses count from the game's first
byte, and `START..END` leaves out END. Give `--filler` once for each area. Its filler byte is 0xff
unless you name another. The layouts are at the top of src/cartridge.stet and src/tag.stet.

## Writing an add-on
    addon ann/double-jump 1      # its name, and a version from 0 to 65535

    piece code bank 1            # A piece goes wherever there's room. `bank` is optional.
      bd offset(heights) 85 10 60

    piece heights align 256      # So is `align`, which takes a power of two.
      08 07 06 04 02 00 "text"

    edit 0x0120 was 00 00 00 00  # An edit changes the game. With `was`, it checks it first.
      22 address(code)

Bytes are pairs of hex digits, strings (which have no escapes), or references to a piece:
`bank(NAME)` is 1 byte, `offset(NAME)` within the bank is 2, and `address(NAME)` is 3, lowest byte
first. Other numbers are decimal, unless they begin with 0x.

A name has up to 255 letters, digits and `-_./`. A piece's tag takes 22 bytes and the add-on's name.
An edit takes 30 bytes of filler, the name, and its own length. An add-on can have up to 65,535
pieces and edits.

## What's proved
These hold for any image and add-on, whenever the change goes ahead. An upgrade is proved to be a
removal and then an install.
- An install changes only the bytes that its edits name, and declared filler that still held the
  filler byte.
- The place that's chosen for a piece and its tag is inside one bank.
- An install changes no byte of a tag, a piece or an edit that was found in the image.
- A removal changes only the bytes of the tags, pieces and edits that were found under its name.
- No header or tag can crash the code that decodes it.

**Checked on every install,** before anything is saved: removing the add-on again would give back
the image, byte for byte.

**Only tested:**
- that every real tag is found and no lookalike is, and that damage is noticed;
- that images and add-on files are read correctly, and that a saved image reads back;
- that add-ons can be removed in any order, and that references get the right values;
- that an add-on is only refused for a good reason, and that the file is then untouched;
- that a crash, a failing disk or two runs at once leave the old image or the new one.

Finding room is bin packing, so it may refuse a very tight fit that exists (see NOTES.md). On a
16 MiB game, installing 65,535 pieces and edits takes about half a second. Thousands of aligned
pieces, in filler that's broken into half a million holes, take a few seconds.
