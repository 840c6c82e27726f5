# Reviews

## 2027-01-09, at fb75b19
I found one small bug, which loses nothing.

### What I tried, with the built program
- 467 random histories of 60 steps against a model of my own: installs, upgrades, removals and
  declarations, with shared hooks, references, three filler bytes and mixed line endings. Each chain
  was followed after every step, and each image came back byte for byte.
- Over 7,000 add-ons of 5 to 600 pieces that were built to fit, some exactly, with banks and
  alignments. None was refused.
- Images that were cut short, replaced during an install, reached by links, piped in, merged, or put
  inside a piece. 24 installs and declarations at once, and 60 kills. Odd text, names and areas.
- The largest inputs. The slowest took 12 s, to refuse 65,535 aligned pieces that didn't fit.

### Bug: an upgrade joins a chain that's damaged
    head -c 1024 /dev/zero > game.bin
    cartpatch create g game.bin --bank-size 1024 --filler 0x100..0x200:0
    printf 'addon ann 1\nhook old 0x10 then 6b\naa\n' > ann
    printf 'addon bob 1\nhook old 0x10 then 6b\nbb\n' > bob
    printf 'addon ann 2\nhook old 0x10 then 6b\na2\n' > ann2
    cartpatch install g ann; cartpatch install g bob
    # Change the checksum before bob's copy. The header has 28 bytes.
    printf X | dd of=g bs=1 seek=$((28 + 0x154)) conv=notrunc
    cartpatch map g    # conflict: the bytes that bob replaced at 0x000010..0x000011 are lost …
    cartpatch upgrade g ann2

- **The right answer** is a refusal with exit code 1. NOTES.md counts damage to those 4 bytes as
  damage to the copy, and says "No hook can join a chain in which a hook has such damage, even by an
  upgrade that keeps its place". A new hook is refused here, and so is this upgrade if a byte of
  bob's copy itself is changed.
- **The program** exits with 0, overwrites the changed byte and says nothing of it. The conflict is
  gone from the map. The chain is right afterward, so the owner may rather change the rule.

### Gaps for the owner to decide
I saw each of these. All but the last follow from what README.md or NOTES.md says.
1. **A mistake in `declare` is for good.** On filler of 00, `--filler 0x200..0x400` without `:0`
   exits with 0 and adds no free byte. The right command is then refused as an overlap, so that
   space is lost unless the image is made afresh.
2. **`declare` can stop all installs and upgrades.** The game came with an add-on whose piece is at
   0x200, and whose edit's tag is at 0x100. Declaring just 0x200..0x300 exits with 0, and its map
   lists missing tags. Every install and upgrade is then refused with the advice to `remove
   --force`, which frees the piece that the game still calls. The message doesn't say that the other
   tag may be in filler that isn't declared yet.
3. **An add-on whose tags aren't in declared filler isn't protected.** A new add-on overwrites its
   edit with no warning. Or `declare` takes an area over that edit, and then it can never be
   removed, even once its tag's area is declared.
4. **A fresh image can be refused what `create` takes,** against rule 15 and the ticket. This is the
   open question in NOTES.md. The game came with a chain of three, and the image has the newest's
   area. Declaring the oldest's exits with 1, while `create` with both areas exits with 0.
5. **A margin stops at an area's edge, which `declare` makes easier to meet.** "GAME OVER" ends an
   area, and its 00 begins one that's declared later. The next install makes it "GAME OVERTAGP".
6. **If the only tag of a chain's oldest hook is damaged, `map` lists no conflict.** Removing the
   other add-ons then leaves that hook in the game, with no warning.
7. **A hard link to the image keeps the old bytes** after a change. A symbolic link is followed.

The owner has already accepted these, and they do as described: data with a long run of filler or at
a bank's end, an edit whose only tag is damaged, two authors with one name, a piece that ends with
its own CRC-32, and a forced removal that leaves an edit.

## 2027-01-09, a second look, at cfdb3e0
I found one bug, which refuses add-ons that fit. It loses nothing.

### What I tried, with the built program
- Over 35,000 add-ons of 4 to 20 pieces that were built to fit, in the last of 256 banks. I tried
  some 5,000 of them in a game of a few banks too. Upgrades with the very same file, in full images.
- About 1,500 images with one damaged byte, 3,500 merges of two patched images and 1,500 images with
  forged tags, each followed by ten more commands and then a forced removal of everything. Nothing
  panicked, and a plain removal was refused just when the map listed a conflict for that add-on.
- 1,500 add-ons with shuffled sections, names such as `bank` and `0x10`, and odd strings and
  comments, checking every reference. The largest piece, edit and hook, and one byte more.
- Installs racing through different symbolic links, and `create` racing itself. Closed and full
  output, a write that fails part way, odd file names, and swapped arguments.

### Bug: a small add-on that fits is refused at once, if the filler is late in a large game
    { echo addon ann 1
      for p in 'a 56 64' 'b 72 1' 'c 72 16' 'd 72 16' 'e 80 16' 'f 88 1' 'g 112 16' 'h 120 64'; do
        set -- $p; echo "piece $1 align $3"; yes aa | head -n $2
      done; } > ann
    for banks in 3 256; do
      head -c $((banks * 1024)) /dev/zero > game.bin; at=$(((banks - 3) * 1024))
      cartpatch create g$banks game.bin --bank-size 1024 --filler $((at + 176))..$((at + 320)):0 \
        --filler $((at + 1184))..$((at + 1488)):0 --filler $((at + 2224))..$((at + 2720)):0
      cartpatch install g$banks ann
    done

- **The right answer** is that both installs go ahead. The holes have the same sizes and alignments,
  and no piece asks for a bank, so the places in the first image also work in the second. README.md
  only allows such a refusal for "an add-on of many pieces", once the search "gives up after a few
  seconds". This one has eight.
- **The program** installs it in the game of 3 banks. In the game of 256 it exits with 1 after
  0.005 s: "there are enough free bytes, but no way was found to fit it all in the holes".
- It's rare with eight pieces, but not with more. Of 284 add-ons of 16 unaligned pieces that filled
  their holes exactly, 138 were refused in the last of 256 banks, and 30 in a game of a few banks.
  The refusals that I timed, of up to 40 pieces, all came within 0.2 s.

**The same refusal can stop an upgrade with the very file that's installed,** even in a small game.
A fix that changes no size then can't go in, and if the add-on is removed, it can't be put back.

    piece() { echo "piece p$1"; yes aa | head -n $1; }
    { echo addon ann 1; echo piece q; yes aa | head -n 60
      for n in 13 19 37 40 44 46 60 66 71 74 79 84 85 89 91 93 96 100 104; do piece $n; done
    } > ann
    { echo addon bob 1; piece 303; piece 2; } > bob
    head -c 8192 /dev/zero > game.bin
    cartpatch create g game.bin --bank-size 1024 --filler 0x1220..0x1400:0 \
      --filler 0x15a0..0x1800:0 --filler 0x19f0..0x1c00:0 --filler 0x1db0..0x2000:0
    cartpatch install g ann; cartpatch install g bob
    cartpatch upgrade g ann

The right answer is 0, since the 20 pieces fit where they are. The program exits with 1 after
0.07 s, and says that no way was found. The owner may count 20 as many, but no seconds were spent.

### Gaps for the owner to decide
1. **Aligned pieces can take longer than README.md's "several seconds".** In a blank 16 MiB game,
   three add-ons of 65,535 one-byte pieces with `align 64` took 4, 20 and 37 s, on a busy machine.
2. **The map calls ordinary text a false tag.** "STAGE 1" in a filler area is listed as "untagged
   data, with 1 false tag", just as a damaged tag is. README.md uses that term for something else.
3. **A merge can bring back a removed hook.** If one image removed a chain's oldest hook and the
   other added a newer one, the merged map lists no conflict. Removing the newer hook then exits
   with 0, and puts the removed one's bytes in the game, though its pieces are gone.
4. **An add-on has to be UTF-8, even in its comments,** which README.md doesn't say. A Latin-1
   `# by René` is refused with 2, and no line number.

The first review's bug is still there. A plain `remove` of the older hook writes over that damage
too, as README.md says.
