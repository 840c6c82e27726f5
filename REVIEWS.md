# Reviews

## 2027-01-09, at fb75b19
I found one small bug, which loses nothing.

### What I tried, with the built program
- 467 random histories of 60 steps against a model of my own: installs, upgrades, removals and
  declarations, with shared hooks, references, three filler bytes and mixed line endings. Each chain
  was followed after every step, and each image came back byte for byte.
- Over 7,000 add-ons of 5 to 600 pieces that were built to fit, some exactly, with banks and
  alignments. None was refused.
- Images that were cut short, replaced during an install, reached by links, piped in, merged, or put
  inside a piece. 24 installs and declarations at once, and 60 kills. Odd text, names and areas.
- The largest inputs. The slowest took 12 s, to refuse 65,535 aligned pieces that didn't fit.

### Bug: an upgrade joins a chain that's damaged
    head -c 1024 /dev/zero > game.bin
    cartpatch create g game.bin --bank-size 1024 --filler 0x100..0x200:0
    printf 'addon ann 1\nhook old 0x10 then 6b\naa\n' > ann
    printf 'addon bob 1\nhook old 0x10 then 6b\nbb\n' > bob
    printf 'addon ann 2\nhook old 0x10 then 6b\na2\n' > ann2
    cartpatch install g ann; cartpatch install g bob
    # Change the checksum before bob's copy. The header has 28 bytes.
    printf X | dd of=g bs=1 seek=$((28 + 0x154)) conv=notrunc
    cartpatch map g    # conflict: the bytes that bob replaced at 0x000010..0x000011 are lost …
    cartpatch upgrade g ann2

- **The right answer** is a refusal with exit code 1. NOTES.md counts damage to those 4 bytes as
  damage to the copy, and says "No hook can join a chain in which a hook has such damage, even by an
  upgrade that keeps its place". A new hook is refused here, and so is this upgrade if a byte of
  bob's copy itself is changed.
- **The program** exits with 0, overwrites the changed byte and says nothing of it. The conflict is
  gone from the map. The chain is right afterward, so the owner may rather change the rule.

### Gaps for the owner to decide
I saw each of these. All but the last follow from what README.md or NOTES.md says.
1. **A mistake in `declare` is for good.** On filler of 00, `--filler 0x200..0x400` without `:0`
   exits with 0 and adds no free byte. The right command is then refused as an overlap, so that
   space is lost unless the image is made afresh.
2. **`declare` can stop all installs and upgrades.** The game came with an add-on whose piece is at
   0x200, and whose edit's tag is at 0x100. Declaring just 0x200..0x300 exits with 0, and its map
   lists missing tags. Every install and upgrade is then refused with the advice to `remove
   --force`, which frees the piece that the game still calls. The message doesn't say that the other
   tag may be in filler that isn't declared yet.
3. **An add-on whose tags aren't in declared filler isn't protected.** A new add-on overwrites its
   edit with no warning. Or `declare` takes an area over that edit, and then it can never be
   removed, even once its tag's area is declared.
4. **A fresh image can be refused what `create` takes,** against rule 15 and the ticket. This is the
   open question in NOTES.md. The game came with a chain of three, and the image has the newest's
   area. Declaring the oldest's exits with 1, while `create` with both areas exits with 0.
5. **A margin stops at an area's edge, which `declare` makes easier to meet.** "GAME OVER" ends an
   area, and its 00 begins one that's declared later. The next install makes it "GAME OVERTAGP".
6. **If the only tag of a chain's oldest hook is damaged, `map` lists no conflict.** Removing the
   other add-ons then leaves that hook in the game, with no warning.
7. **A hard link to the image keeps the old bytes** after a change. A symbolic link is followed.

The owner has already accepted these, and they do as described: data with a long run of filler or at
a bank's end, an edit whose only tag is damaged, two authors with one name, a piece that ends with
its own CRC-32, and a forced removal that leaves an edit.
