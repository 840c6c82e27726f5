# Notes

## Open questions about the spec
None.

## Rules that must always hold
1. When I remove an add-on, I get back every byte that it changed, whatever else was installed,
   removed or declared in between. What its hook replaced goes to the next newer copy, if there is
   one. So once every add-on is removed, in any order, my image is back byte for byte, apart from
   what I've declared in its header. The one exception is a removal that would complete an
   accidental tag, which is refused.
2. An add-on only takes declared filler that still holds the filler byte, and isn't within 8 bytes
   of an untagged byte that isn't filler, in the same bank and area. Outside that, it changes only
   the bytes that its edits and hooks name, or the start of the next newer copy in a hook's chain,
   with its checksum.
3. No piece or copy crosses a bank boundary, and nor does its tag.
4. An add-on that conflicts or doesn't fit changes nothing. If it's an upgrade, I keep the old
   version. If any area is turned down, none is declared.
5. Nobody else's add-on changes my pieces, my edits or my `then` bytes, or moves my copy. So forcing
   one out never hides damage to my `then` bytes.
6. Every real tag is found again from the image alone, and data that looks like a tag isn't taken
   for one.
7. A crash, or two runs at once, never leaves my image half patched.
8. After any installs, upgrades, removals and declarations, each chain leads from the game through
   each of its hooks once, in order, to the game's own bytes. The image alone gives that order, even
   if two hooks write the same bytes.
9. Declaring filler, or correcting a filler byte, changes no byte of the game and costs no add-on a
   tag. Unless it's refused for an add-on that's in the game, it gives byte for byte what `create`
   would make of that game, the new areas and the old ones that they don't replace.
10. Upgrading with the file that's installed is never refused for room, and changes no byte, so long
    as its places are still free without it.
11. The same input always gives the same answer. An add-on's line endings make no difference to what
    it means, and banks with no free space make none to whether it fits.
12. An image from an earlier version still opens, and its add-ons still come out byte for byte.

## Other rules that a user would notice
**Areas**
- `create` never replaces a file, and its areas can't overlap.
- When `declare` refuses an overlap, it names both areas. When it won't replace an area, it names
  each add-on in it once. A damaged add-on's tags, edits and hooks stop it too, but untagged data
  doesn't.
- A valid tag in a new area is real, as it is after `create`. Such tags only stop `declare` if they
  would break a whole chain, or do new damage to an add-on that has all of its own, as an old tag
  with the same owner would. Other damage in the image doesn't stop it, nor does a lost tag.

**Tags**
- A tag is real if it's valid for its own address, and doesn't begin inside another real tag or its
  body. It and its body have to be in one filler area and one bank, it has to record that area's
  filler byte, and an edit's or a hook's has to name bytes of the game outside the filler, which its
  body has room for.
- A removal that's refused for an accidental tag goes ahead once the add-on that the data runs into
  is removed, or the data is changed.
- A lookalike doesn't stop installs, even if it's an add-on's only tag, and damaged.

**Installs and upgrades**
- An edit or a hook conflicts if it shares a byte with a filler area, or goes past the end of the
  game. It may cross a bank boundary, but its record of the replaced bytes has to fit in one hole.
- Two add-ons can't make the very same edit, since removing either would undo the other's.
- An edit may change filler that isn't declared, since the tool can't tell that from the game.
- An add-on is known by its name alone. `install` refuses a name that's there, and suggests
  `upgrade`, even if two authors chose one name.
- When an upgrade matches two versions' parts, a hook's size is that of its copy, with the `then`
  bytes. Names, contents and the addresses of edits and hooks don't have to match. A hook keeps its
  place in a chain by its address and length alone.
- Each piece takes the smallest hole that it fits, unless that leaves no room for the rest.
- A piece's tag comes before it in its bank, so no piece begins a bank, and one that's aligned to
  the bank's size or more never fits.
- An add-on that's already in a margin is still found, isn't damaged, and can be removed. An upgrade
  keeps the new version out of the margin, so even one of the same size may not fit.
- A hook's tag numbers its place in four bytes. So a chain that's never emptied refuses a new hook
  after some four billion have joined it. Leaving a chain needs no free space.

**Damage**
- A change to the start of a copy damages the next older hook's add-on too, since that hook's bytes
  belong there. Forcing the older one out mends that copy's start.
- Damage to an add-on's other parts doesn't close its hook's chain. An undamaged add-on can leave a
  damaged chain, by removal or upgrade, and that mends the checksum before the next newer copy with
  no warning.
- Two add-ons that have edited the same byte are both damaged, even if they wrote the same. Forcing
  one out puts back its record over the other's edit.
- `remove --force` undoes a hook that has only lost its `then` bytes. Damage to the 4 bytes before a
  hook's copy counts as damage to the bytes that it replaced.
- `remove --force` warns of each edit or hook that it leaves for a damaged record, in order of
  address, and then once if the add-on's tags aren't one whole set. That last warning says "edit",
  since nothing tells what a missing tag was for.
- A refusal that advises `--force` and lists either of those kinds of damage ends by advising a copy
  of the image. One that lists missing tags also advises `declare`, once, just before `--force`.
