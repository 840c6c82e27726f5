# cartpatch
cartpatch installs, upgrades and removes add-ons in the cartridge image of a homemade console game.
Authors who have never met all want the same unused space in that game. This tool shares it out, so
that they don't overwrite each other, and it can take any add-on out again byte for byte.

The unused stretches of a game are its *filler*. You declare where they are, and which byte they
were padded with. An add-on is a text file with three kinds of parts:
- A *piece* is new code or data. The tool finds room for it in the filler.
- An *edit* changes bytes of the game itself, for example to call a piece.
- A *hook* is an edit that several add-ons can make at the same place.

For each part, the tool writes a *tag* in the filler. That's a small label with a checksum, which
records the part's owner, its length and the bytes that it replaced. Every run reads the tags again,
so there's no other file to keep.

## Try it
Build the tool in this folder, and put it on your PATH:

    stet build -o tmp/cartpatch
    export PATH="$PWD/tmp:$PATH"

Make an image of a blank game, with one area of filler. The console sees a game in equal blocks
called *banks*, and this one has two. Then install two of the add-ons in demo/, and print the map.

```console
$ head -c 2048 /dev/zero > tmp/game.bin
$ cartpatch create tmp/game.cart tmp/game.bin --bank-size 1024 --filler 0x300..0x680:0
bank   0  ................................................________________
bank   1  ________________________________________........................
          . game   _ free   ? untagged   # taken

0x000300..0x000400  256  free
0x000400..0x000680  640  free

896 of 896 filler bytes free, and at most 640 in a row
$ cp tmp/game.cart tmp/clean.cart
$ cartpatch install tmp/game.cart demo/jump.addon
installed ann/double-jump version 1
  0x000425..0x00042e  piece code
  0x000500..0x000506  piece heights
  0x000120..0x000124  hook old, with its copy at 0x000465..0x00046a
747 of 896 filler bytes free, and at most 378 in a row
$ cartpatch install tmp/game.cart demo/dash.addon
installed cat/dash version 1
  0x0004bd..0x0004c5  piece code
  0x000120..0x000124  hook old, with its copy at 0x00049a..0x00049f
656 of 896 filler bytes free, and at most 378 in a row
$ cartpatch map tmp/game.cart
bank   0  ................................................________________
bank   1  #################_______________________........................
          . game   _ free   ? untagged   # taken

0x000300..0x000400  256  free
0x000400..0x00042e   46  ann/double-jump: a piece at 0x000425..0x00042e
0x00042e..0x00046a   60  ann/double-jump: the copy for its hook at 0x000120..0x000124
0x00046a..0x00049f   53  cat/dash: the copy for its hook at 0x000120..0x000124
0x00049f..0x0004c5   38  cat/dash: a piece at 0x0004bd..0x0004c5
0x0004c5..0x0004db   22  free
0x0004db..0x000506   43  ann/double-jump: a piece at 0x000500..0x000506
0x000506..0x000680  378  free

ann/double-jump version 1: 2 pieces, 0 edits and 1 hook, in 149 bytes
cat/dash version 1: 1 piece, 0 edits and 1 hook, in 91 bytes

hooks at 0x000120..0x000124: cat/dash, ann/double-jump

656 of 896 filler bytes free, and at most 378 in a row
```

Both add-ons hook the same routine. They can come out in either order, and then the image is just as
it was.

```console
$ cartpatch remove tmp/game.cart ann/double-jump
removed ann/double-jump
805 of 896 filler bytes free, and at most 443 in a row
$ cartpatch remove tmp/game.cart cat/dash
removed cat/dash
896 of 896 filler bytes free, and at most 640 in a row
$ cmp tmp/game.cart tmp/clean.cart && echo same
same
```

A command that's refused changes nothing, and exits with 1. The exit code is 2 for a bad command
line or file, and 3 if the work was done but its report couldn't be printed. `cartpatch --help`
lists the commands.

## The image and its filler
An image is a header, which declares the filler areas, and then the game. A game has up to 256
banks, whose size is a power of two from 256 to 65,536 bytes. Addresses count from the game's first
byte, and `START..END` leaves out END. Give `--filler` once for each area. Its filler byte is 0xff
unless you name another. The layouts are at the top of src/cartridge.stet and src/tag.stet.

Anything else in a filler area, such as a patch that was made by hand, is *untagged data*. It may
begin or end with the filler byte, so the 8 filler bytes on each side of it are its *margin*. They
count as part of that data, in the map and in every total, and are never taken. A margin stops at a
tag, and at the edge of its bank or area. What's left of a run of filler, once its margins are off,
is free if it has 24 bytes or more, and is otherwise untagged data too. A run with no untagged data
beside it is free at any length. A stretch of free space is called a *hole*.

## Declaring more filler
If the filler runs out, you can add to the image that you have. Its add-ons stay where they are.

    cartpatch declare tmp/game.cart --filler 0x680..0x800:0 --filler 0x280..0x300:0

`--filler` is written as for `create`, and is needed at least once. The command prints the map. It
changes no byte of the game, and the new areas are like any other from then on. One that touches
another stays a separate area.

To correct a wrong filler byte, declare the area again with the same START and END and the right
byte. That replaces the old area, and is like a new one in all else.

If any area is turned down, none is declared. The exit code is 2 for one that's badly written, is
empty, goes past the end of the game, or overlaps another on the command line. Otherwise it's 1 if:
- it overlaps an area that the image already has, and doesn't replace it;
- it would replace an area that holds an add-on's tag;
- it overlaps an installed edit or hook, which could then never be undone; or
- it holds valid tags, left by an earlier patching, that would damage an installed add-on or hook.

## Writing an add-on
    addon ann/double-jump 1      # its name, and a version from 0 to 65535

    piece code bank 1            # A piece goes wherever there's room. `bank` is optional.
      bd offset(heights) 85 10 60

    piece heights align 256      # So is `align`, which takes a power of two.
      08 07 06 04 02 00 "text"

    edit 0x0120 was 00 00 00 00  # An edit changes the game. With `was`, it checks it first.
      22 address(code)

Bytes are pairs of hex digits, strings (which have no escapes), or references to a piece:
`bank(NAME)` is 1 byte, `offset(NAME)` within the bank is 2, and `address(NAME)` is 3, lowest byte
first. Other numbers are decimal, unless they begin with 0x. LF, CR LF and a lone CR each end one
line, in any mix, and a string has to close on its own line.

A name has up to 255 letters, digits and `-_./`. A piece's tag takes 22 bytes and the add-on's name.
An edit takes 30 bytes of filler, the name, and its own length. A hook takes 40, the name and its
copy, which is described below. An add-on can have up to 65,535 parts.

## Hooks
Only one add-on can edit a byte. A hook is an edit that add-ons can share:

    piece code
      e6 12 5c address(old)
    hook old 0x0120 was a5 10 69 01 then 6b
      22 address(code)

The heading is `hook NAME ADDRESS [bank NUMBER] [was BYTES] [then BYTES]`, in that order. The hook's
*copy* is the bytes that it replaced, and then its `then` bytes, which can't be references. It's
placed as a piece is, in the bank if you give one. A reference to NAME gives its place, so new code
can go on to what was there before.

Hooks with the same address and length form a *chain*. The game holds the newest hook's bytes, each
copy begins with the next older hook's, and the oldest copy begins with the game's own, which is
what `was` checks. Any other overlap with a hook is a conflict. An add-on can leave any place in a
chain.

**The tool knows no instruction set, so authors must see that hooked bytes still work from a copy.**
That goes for the game's bytes and for your hook's own, which a newer hook moves to its copy. A
relative branch, half of an instruction, or a call that counts on its bank will break there.

## Upgrading
`cartpatch upgrade IMAGE ADD-ON` replaces the add-on of that name with the same version or a later
one. If it's refused, you keep the old version. A hook keeps its place in its chain.

An upgrade matches the two versions' parts in order: pieces as listed, and then edits and hooks by
address. Everything stays in its old place if there are as many parts, each has its match's kind and
size, and that place suits its bank and alignment and is free once the old version is out. Any other
upgrade is placed as an install is, so all of its parts may move.

## Damage, and removing by force
An add-on is *damaged* if something else has changed its bytes, or if some of its tags are missing.
Merging two patched images can damage add-ons too, by leaving two edits on one byte, a hook over
something outside its chain, or two hooks in one place of a chain. The map lists each case as a
conflict, and still exits with 0.

A damaged add-on can't be upgraded or simply removed, since that would lose somebody's change or
leave part of the add-on behind. No hook can join a chain that has a damaged hook in it, and nothing
can be installed while any add-on lacks some of its tags. `remove --force` takes out what's left,
and discards the other change. Here `dd` overwrites a byte of an edit:

```console
$ cartpatch install tmp/game.cart demo/title.addon
installed bob/title version 1
  0x00031f..0x000339  piece words
  0x000200..0x000203  edit
797 of 896 filler bytes free, and at most 640 in a row
$ printf X | dd of=tmp/game.cart bs=1 seek=540 conv=notrunc 2> /dev/null
$ cartpatch remove tmp/game.cart bob/title
cartpatch: can't remove bob/title, so nothing was changed:
  something has overwritten the edit that bob/title made at 0x000200..0x000203
  `remove --force` takes out what's left of a damaged add-on
$ cartpatch remove tmp/game.cart bob/title --force
removed bob/title
  even though something has overwritten the edit that bob/title made at 0x000200..0x000203
896 of 896 filler bytes free, and at most 640 in a row
```

**Force can't undo an edit or a hook whose tag, or whose record of the replaced bytes, is damaged.**
It warns of those, and frees the pieces all the same, so the game may be left calling into free
space. Keep a copy of the image first.

Rarely, a change would turn some untagged data into a valid tag, which could hide a real one. That's
an *accidental tag*. Such a change is refused, even with `--force`.

## Limits
- An area can't be taken away, and its start and end can't be changed.
- An add-on's file has to be UTF-8, even in its comments.
- What the map calls a "false tag" is any "TAG" in untagged data, even the one in "STAGE 1". It can
  also be the only sign of an add-on whose one tag is damaged.
- Only what the tool finds is protected. A part whose tag is damaged, or is outside the declared
  filler, isn't found. Another add-on may overwrite it, and it stays when its own add-on is removed.
- Merging two patched images can bring back a hook that one of them removed, with no conflict
  listed.
- A build of this tool from before hooks takes a hook's tag for untagged data.
- Untagged data that begins or ends with more than 8 filler bytes, or holds a long run of them,
  isn't wholly protected. A run of 40 inside it already has free space in its middle. And if a
  string's last letter ends a bank, its 00 in the next bank is in no margin.
- Damage is noticed by a CRC-32, so a change that keeps it the same goes unseen, and a plain removal
  discards it. That can happen to a piece that ends with its own CRC-32.
- A forged tag with the right checksum for its address counts as real.

### Finding room
Finding room is bin packing, so the search may refuse an add-on that would fit, and then it says
that no way was found. That can happen to a small add-on that's a tight fit, and within a fraction
of a second.

It gives up by counting looks, and never by the clock, so the same input always gets the same
answer. A look is at one hole, or at one bank that has free space. Banks with none make no
difference. The search places the parts in one order, and backs up at a dead end, until it runs out
of choices or has had 20 million looks since the first dead end. Then it tries up to 999 other
orders in the same way, with 2,000 looks each. It stops sooner if those come to 20 million in all.

**There's no limit on the looks before an order's first dead end, so a run can take minutes.** Each
aligned piece may look at every hole that's large enough for it, including those that aligned pieces
have left between them. So the time grows with the aligned pieces times the holes. These are rough
times for a 16 MiB game, and slow/search.py measures all but the first:

| The add-on | The filler | Time |
|-|-|-|
| 65,535 pieces, edits or hooks, with no `align` | blank | a second or less |
| 65,535 one-byte pieces with `align 64` | blank | 4 to 10 s |
| a second like it | what the first left | 20 to 45 s |
| a third | what those left | 35 to 75 s |
| a fourth, which is refused | what those left | 100 to 160 s |
| 65,535 with `align 2`, which are refused | 360,000 holes that suit none | 4 to 6 minutes |

The last is the slowest that's been timed. Declaring an area for each hole could give twice as many.

## What's proved, and what's only tested
The compiler proves these for any image and any add-on, once they've been read into memory. They say
what a command does when it goes ahead. src/patch/promises.stet has the exact terms for installs,
upgrades and removals.

- **Reading.** A tag and an image each read back as they were written, and an image that's read and
  saved again has the same bytes. The tags that are found are exactly the real ones, as NOTES.md
  defines them. Decoding an image, finding its tags and removing an add-on never crash.
- **Where an install writes.** It changes only the bytes that its edits and hooks name, the start of
  the next newer copy in a hook's chain with its checksum, and declared filler that still held the
  filler byte. It takes none within 8 bytes of an untagged byte that isn't filler, in the same bank
  and area. It doesn't change another add-on's tags, pieces, edits or `then` bytes.
- **What an install writes.** Each part gets its bytes, with the right value in each reference, and
  a valid tag that records what it replaced. Each `was` found its bytes. Each piece and copy has the
  bank and alignment that it asked for, overlaps no other, and is inside one bank and one area with
  its tag. A hook joins only an undamaged chain, as its newest. Removing the add-on straight away
  goes ahead, and gives back the image byte for byte.
- **An upgrade** is a removal and then an install, with all that's proved of both, except that a
  hook keeps the old version's place in its chain. Its chains were undamaged even before the old
  version came out. If every part can stay in its old place, it does, and isn't refused for room.
- **A removal** puts back the filler and the bytes that the add-on's undamaged records hold, and
  changes nothing else. The other add-ons' tags are still found, and their tags, pieces and `then`
  bytes don't change. Without `--force`, nor do their edits. It's only refused if the add-on isn't
  there, for an accidental tag, or, without `--force`, for damage.
- **A declaration** changes no byte of the game, and gives what `create` would make of the new areas
  and the old ones that they don't replace. Every tag is still found, and any other that's found is
  in a new area. It's only turned down for a mistake in the new areas, for an overlap with an old
  area that stays, a tag, an edit or a hook, or if it brings more tags into an image that has some.
- **Saving.** A file is only ever written by a call that saves the whole of it.
- **An image that began with no add-ons** can have any installs, upgrades and removals, and any
  declarations that bring in no tags. Each chain then leads through its hooks to the game's own
  bytes, as far as their checksums tell, and no add-on is damaged. Once none is left, the game is
  the original byte for byte, and so is the header if nothing was declared.
- **An add-on in any image** keeps its pieces, edits, `then` bytes and tags while others are
  installed, upgraded and removed. Its hooks' bytes stay where they belong, if the image began with
  no clashing edits or hooks, no damaged copy and no add-on twice in a chain. If it has no hook,
  removing it then gives back just the bytes that it changed, unless that makes an accidental tag.

The last two don't cover changes that other tools make along the way. That a change makes no
accidental tag is checked on every call, and the proofs about the tags that are found afterward rest
on that check.

These are only tested:
- An add-on's text is read as its author meant it, whichever line endings it has, and each name in
  it means the right piece or copy. The command line is read as you wrote it.
- No add-on or image crashes a whole command.
- An install or an upgrade is only refused for a good reason. All free space is found, and banks
  with none make no difference to whether an add-on fits.
- Upgrading with the very same file changes no byte if its places are free. An upgrade that can't
  stay is placed as an install is, and none can be to an earlier version.
- Nothing is installed while a tag is lost. Tags in a new area stop a declaration just when they'd
  break a whole chain, or do new damage to an add-on that has all of its own.
- Each command reads the right files and saves the changed image, and a refusal leaves it untouched.
  A crash, a failing disk or two runs at once leave the old image or the new one.
- The map, the exit codes and the words of each message are right, and a forced removal warns of
  each edit or hook that it leaves. test/readme.py runs the sessions that this page shows.
