# cartpatch
Installs, upgrades and removes add-ons in a cartridge image, so that authors who have never met can
share its unused space. Each piece goes behind a tag that checks itself, and records its owner, its
length and the bytes that it replaced. There's no side file: every run reads the tags again.

Build it with `stet build -o tmp/cartpatch`, and put that on your PATH.

## Try it
From this folder, with a blank game of two banks:

    head -c 2048 /dev/zero > tmp/game.bin
    cartpatch create tmp/game.cart tmp/game.bin --bank-size 1024 --filler 0x300..0x680:0
    cp tmp/game.cart tmp/clean.cart

    cartpatch install tmp/game.cart demo/jump.addon
    cartpatch install tmp/game.cart demo/title.addon
    cartpatch install tmp/game.cart demo/dash.addon    # hooks the same routine as jump
    cartpatch map tmp/game.cart

    cartpatch upgrade tmp/game.cart demo/jump.addon
    cartpatch remove tmp/game.cart ann/double-jump
    cartpatch remove tmp/game.cart bob/title
    cartpatch remove tmp/game.cart cat/dash
    cmp tmp/game.cart tmp/clean.cart

With jump and dash installed together, the map has lines like these:

    bank   0  ................................................######__________
    bank   1  #################_______________________........................
              . game   _ free   ? untagged   # taken

    0x000300..0x000335   53  cat/dash: the copy for its hook at 0x000120..0x000124
    0x000335..0x00035b   38  cat/dash: a piece at 0x000353..0x00035b
    0x00035b..0x000400  165  free
    0x000400..0x00042e   46  ann/double-jump: a piece at 0x000425..0x00042e
    0x00042e..0x00046a   60  ann/double-jump: the copy for its hook at 0x000120..0x000124

    cat/dash version 1: 1 piece, 0 edits and 1 hook, in 91 bytes
    ann/double-jump version 1: 2 pieces, 0 edits and 1 hook, in 149 bytes

    hooks at 0x000120..0x000124: cat/dash, ann/double-jump

The exit code is 1 if a change is refused, 2 for a bad command line or file, and 3 if the work was
done but its report couldn't be printed.

## The cartridge
An image is a header, which declares the filler areas, and then the game. A game has up to 256
banks, whose size is a power of two from 256 to 65,536 bytes. Addresses count from the game's first
byte, and `START..END` leaves out END. Give `--filler` once for each area. Its filler byte is 0xff
unless you name another. The layouts are at the top of src/cartridge.stet and src/tag.stet.

Anything else in a filler area, such as a patch that was made by hand, is untagged data. It may
begin or end with the filler byte, so the 8 filler bytes on each side of it are its margin. They
count as part of that data, in the map and in every total, and are never taken. A margin stops at a
tag, and at the edge of its bank or area. What's left of a run of filler, once its margins are off,
is free if it has 24 bytes or more, and is otherwise untagged data too. A run with no untagged data
beside it is free at any length.

**Data that begins or ends with more than 8 filler bytes, or holds a long run of them, isn't wholly
protected.** A run of 40 inside it already has free space in its middle. And if a string's last
letter ends a bank, its 00 in the next bank is in no margin.

## Declaring more filler
If the filler runs out, add to the image that you have. Its add-ons stay where they are:

    cartpatch declare tmp/game.cart --filler 0x680..0x800:0 --filler 0x280..0x300:0

`--filler` is written as for `create`, and is needed at least once. The command prints the map. It
changes no byte of the game, and the new areas are like any other from then on. One that touches
another stays a separate area.

To correct a wrong filler byte, declare the area again with the same START and END and the right
byte. That replaces the old area, and is like a new one in all else.

If any area is turned down, none is declared. The exit code is 2 for one that's badly written, is
empty, goes past the end of the game, or overlaps another on the command line. Otherwise it's 1 if:
- it overlaps an area that the image already has, and doesn't replace it;
- it would replace an area that holds an add-on's tag;
- it overlaps an installed edit or hook, which could then never be undone; or
- it holds valid tags, left by an earlier patching, that would damage an installed add-on or chain.

## Writing an add-on
    addon ann/double-jump 1      # its name, and a version from 0 to 65535

    piece code bank 1            # A piece goes wherever there's room. `bank` is optional.
      bd offset(heights) 85 10 60

    piece heights align 256      # So is `align`, which takes a power of two.
      08 07 06 04 02 00 "text"

    edit 0x0120 was 00 00 00 00  # An edit changes the game. With `was`, it checks it first.
      22 address(code)

Bytes are pairs of hex digits, strings (which have no escapes), or references to a piece:
`bank(NAME)` is 1 byte, `offset(NAME)` within the bank is 2, and `address(NAME)` is 3, lowest byte
first. Other numbers are decimal, unless they begin with 0x. LF, CR LF and a lone CR each end one
line, in any mix, and a string has to close on its own line.

A name has up to 255 letters, digits and `-_./`. A piece's tag takes 22 bytes and the add-on's name.
An edit takes 30 bytes of filler, the name, and its own length. A hook takes 40, the name and its
copy. An add-on can have up to 65,535 pieces, edits and hooks.

## Upgrading
An upgrade matches the two versions' parts in order: pieces as listed, and then edits and hooks by
address. Everything stays in its old place if there are as many parts, each has its match's kind and
size, and that place suits its bank and alignment and is free once the old version is out. Any other
upgrade is placed as an install is, so all of its parts may move.

## Hooks
Only one add-on can edit a byte. A hook is an edit that add-ons can share:

    piece code
      e6 12 5c address(old)
    hook old 0x0120 was a5 10 69 01 then 6b
      22 address(code)

The heading is `hook NAME ADDRESS [bank NUMBER] [was BYTES] [then BYTES]`, in that order. The hook's
*copy* is the bytes that it replaced, and then its `then` bytes, which can't be references. It's
placed as a piece is, in the bank if you give one. A reference to NAME gives its place, so new code
can go on to what was there before.

Hooks with the same address and length form a chain. The game holds the newest hook's bytes, each
copy begins with the next older hook's, and the oldest copy begins with the game's own, which is
what `was` checks. Any other overlap with a hook is a conflict. An add-on can leave any place in a
chain, and an upgrade keeps its place.

**The tool knows no instruction set, so authors must see that hooked bytes still work from a copy.**
That goes for the game's bytes and for your hook's own, which a newer hook moves to its copy. A
relative branch, half of an instruction, or a call that counts on its bank will break there.

## Finding room
Finding room is bin packing, so the search may refuse an add-on that would fit, and then it says
that no way was found. That can happen to a small add-on that's a tight fit, and within a fraction
of a second.

It gives up by counting looks, and never by the clock, so the same input always gets the same
answer. A look is at one hole, or at one bank that has free space. Banks with none make no
difference. The search places the parts in one order, and backs up at a dead end, until it runs out
of choices or has had 20 million looks since the first dead end. Then it tries up to 999 other
orders in the same way, with 2,000 looks each. It stops sooner if those come to 20 million in all.

**There's no limit on the looks before an order's first dead end, so a run can take minutes.** Each
aligned piece may look at every hole that's large enough for it, including those that aligned pieces
have left between them. So the time grows with the aligned pieces times the holes. These are rough
times for a 16 MiB game, and slow/search.py measures all but the first:

| The add-on | The filler | Time |
|-|-|-|
| 65,535 pieces, edits or hooks, with no `align` | blank | a second or less |
| 65,535 one-byte pieces with `align 64` | blank | 4 to 10 s |
| a second like it | what the first left | 20 to 45 s |
| a third | what those left | 35 to 75 s |
| a fourth, which is refused | what those left | 100 to 160 s |
| 65,535 with `align 2`, which are refused | 360,000 holes that suit none | 4 to 6 minutes |

The last is the slowest that's been timed. Declaring an area for each hole could give twice as many.

## What's proved
These hold for any image and any add-on, once they've been read into memory, and say what a change
does when it goes ahead. An upgrade is proved to be a removal and then an install, so the rules for
both apply to it.

**They only protect what the tool finds.** A piece, edit or hook whose tag is damaged, or is outside
the declared filler, isn't found. Another add-on may overwrite it, and it stays when its own
add-on is removed.

A *false tag* here is untagged data that a change would turn into a valid tag. The 4-byte checksum
before a hook's copy counts as part of that copy, and not of its tag.

**Reading**
- A tag and an image each read back as they were written. An image that's read and saved again has
  the same bytes. No header, tag or filler can crash the code that decodes it.
- The tags that are found are exactly the real ones, as NOTES.md defines them. A forgery with the
  right checksum for its address counts as real.

**An install**
- It changes only the bytes that its edits and hooks name, declared filler that still held the
  filler byte, and the start of the next newer copy in a hook's chain, with its checksum.
- It takes no byte within 8 bytes of an untagged byte that isn't filler, in the same bank and area.
  Nor does an upgrade.
- It puts each piece's and each edit's bytes in the image, with the right value in each reference.
  An edit with `was` found those bytes. That a name in the text means the right piece or copy is
  only tested.
- It puts each hook's bytes in the game or the next newer copy. The hook's own copy has what was
  there, and then its `then` bytes. A hook with `was` found those bytes at the end of its chain.
- No hook joins a chain in which a hook's bytes, or any of its copy, fail their checksum.
- A hook is the newest in its chain, unless the old version had a hook in that chain. Then it keeps
  that one's place.
- Each piece is aligned as it asked, is in the bank that it asked for, and overlaps no other. Each
  copy is in the bank that it asked for. Each tag and its body are inside one bank and one area.
- It writes a valid tag for each piece, edit and hook, which records the bytes that were replaced.
- It takes no space that another add-on has, and doesn't change that add-on's tags, pieces, edits or
  `then` bytes.
- Removing the add-on straight away goes ahead, and gives back the image byte for byte.

**An upgrade**
- If everything can stay in its old place, as described above, it does, and the upgrade isn't
  refused for room. That a free place is found to be free is only tested.
- No hook or copy in the new version's chains failed its checksum before the old version came out,
  so keeping a hook can't hide that damage. Leaving a chain can, as a removal does.

**A removal**
- It puts back the bytes that the add-on's tags record, and changes nothing else. What a hook
  replaced goes to the game or the next newer copy. With `--force`, it leaves an edit or a hook
  whose copy of the replaced bytes is damaged.
- The other add-ons' tags are still found, and their tags, pieces and `then` bytes don't change, so
  damage to those stays in view. But undoing a hook writes over the start of the next newer copy,
  and its checksum, even if they were damaged.
- Without `--force`, it changes no byte of another add-on's edits either.
- It's only refused if the add-on isn't there, if it would complete a false tag, or, without
  `--force`, if the add-on is damaged. That means that its tags aren't one whole set, that a
  checksum doesn't match, that another add-on has edited one of the same bytes, or that a hook
  overlaps something outside its chain or shares its place. A change that keeps a CRC-32 the same
  isn't noticed.

**A declaration**
- It changes no byte of the game, and gives the image just the new areas and the old ones that they
  don't replace. That's what `create` makes of the same game and all of those areas, in any order.
- Every tag that was found is still found, and any other that's found is in a new area.
- It's turned down as a mistake just when a new area is empty, goes past the end of the game or
  overlaps another new one. Otherwise it's only refused if one overlaps an old area that isn't
  replaced, a tag, an edit or a hook, or if it brings more tags into an image that has some.

**Any history of an image that began with no add-ons** (`replay` in src/proofs/replay.stet). After
any installs, upgrades and removals, by force or not, and any declarations that bring in no tags:
- each chain has one order. The game has bytes with the newest hook's checksum, each copy begins
  with bytes that have the next older hook's, and the oldest copy begins with the game's own;
- no add-on is damaged, so a removal is only refused if it would complete a false tag;
- if no add-on is left, the game is the original, byte for byte. So is the header, if nothing was
  declared.

**Any history of one add-on, in any image** (`outlast` in src/proofs/history.stet). Install an
add-on, and then install, upgrade and remove any others, by force or not:
- its pieces, edits and `then` bytes stay as they were, its copies don't move, and its tags are all
  still found;
- its hooks' exact bytes are still in the game or the next newer copy, if the image began with no
  clashing edits or hooks, no damaged copy and no add-on twice in a chain;
- if it has no hook, removing it then gives back every byte that it changed, and changes no byte
  that isn't its own. That's only refused if it would complete a false tag.

Neither covers changes that other tools make to the image along the way, and the second doesn't
cover declarations.

**Checked on every install and removal,** before anything is saved: the change hasn't completed a
false tag, which could hide a real one. The proofs that the right tags are found afterward, and so
that an add-on can be removed, rest on this check. The check is proved to stop nothing else.

**Only tested:**
- that an add-on's text is read as its author meant it, whichever line endings it has;
- that each `--filler` and the bank size are read as you wrote them, and the exit codes;
- that no add-on or image crashes a whole command. Decoding an image, finding its tags and removing
  an add-on are proved not to crash;
- that an install or an upgrade is only refused for a good reason, and that all free space is found;
- that banks with no free space make no difference to whether an add-on fits;
- that the very same file changes no byte if its places are free, and that an upgrade which can't
  stay is placed as an install is;
- that nothing is installed while a tag is lost, and that an upgrade can't be to an earlier version;
- that tags in a new area stop a declaration just when they'd break a whole chain, or do new damage
  to an add-on that has all of its own;
- that each command reads the right files and saves the changed image, and that after a refusal the
  file is untouched. It's proved that files are only written by calls that save the whole of one;
- that a crash, a failing disk or two runs at once leave the old image or the new one;
- that a forced removal warns of each edit or hook that it leaves in the game;
- the map, and the words of each message.
