import ./cartridge { Cartridge }
import ./damage
import ./patch
import ./samples { area, cartridge_with }

type Author = ann | bob | cat
type Start = Int where 0 <= it <= 24
type Length = Int where 1 <= it <= 8
data Made { author: Author, start: Start, length: Length }

fn Made.clashes_with(self, other: Made) -> Bool {
  @author != other.author
    and any at in @start..@start + @length { other.start <= at < other.start + other.length }
}

// An image that no run of installs need lead to. Each add-on is whole, and its checksums match.
fn with_edits(edits: [Made]) -> Cartridge {
  var image = cartridge_with([area(256, 1024)])
  for i, made in edits {
    replaced = List.filled(made.length, u8(0xee))
    written = image.game[made.start..made.start + made.length]
    marker = tag.Tag {
      owner: made.author.name,
      version: 1,
      number: u16(edits[..i].count(other => other.author == made.author)),
      count: u16(edits.count(other => other.author == made.author)),
      filler: 0xff,
      length: u16(made.length),
      body_crc: tag.checksum(replaced),
      site: tag.Site { start: made.start, written_crc: tag.checksum(written) },
    }

    at = 256 + 64 * i
    image.write(at, marker.encode(at) + replaced)
  }

  image
}

test "an add-on is in conflict, and needs force, just if another edits one of its bytes" (
  drawn: List<Made>,
) {
  edits = drawn.first_items(12)
  image = with_edits(edits)
  listed = damage.in_all(image, survey.of(image))
  for author in Set.of(edits.map(made => made.author)) {
    is_clashing = edits.any(made => {
      made.author == author and edits.any(other => made.clashes_with(other))
    })

    expect listed.any(found => found.owner == author.name) == is_clashing
    if is_clashing {
      expect patch.remove(image, author.name) fails :damaged(_)
    } else {
      expect patch.remove(image, author.name) != image
    }
  }
}

type Near = Int where 0 <= it <= 4
type Short = Int where 1 <= it <= 2
type Rank = Int where 0 <= it <= 3
data Hooked { start: Near, length: Short, rank: Rank }

test "a hook is in conflict just if it overlaps something outside its chain, or shares its place" (
  drawn_edits: List<Made>,
  drawn_hooks: List<Hooked>,
) {
  edits = drawn_edits.first_items(4)
  hooks = drawn_hooks.first_items(8)
  var image = with_edits(edits)
  for i, hook in hooks {
    bytes = copy image.game[hook.start..hook.start + hook.length]
    samples.add_hook(edit image, 512 + 64 * i, "h{i}", u32(hook.rank), hook.start, bytes)
  }

  listed = damage.in_all(image, survey.of(image))
  for i, hook in hooks {
    is_clashing = any at in hook.start..hook.start + hook.length {
      edits.any(made => made.start <= at < made.start + made.length) or any j, other in hooks {
        is_chained = other.start == hook.start and other.length == hook.length
        j != i
          and other.start <= at < other.start + other.length
          and (not is_chained or other.rank == hook.rank)
      }
    }

    expect listed.any(found => found.owner == "h{i}") == is_clashing
    if is_clashing { expect patch.remove(image, "h{i}") fails :damaged(_) }
  }

  for made in edits {
    is_hooked = any at in made.start..made.start + made.length {
      hooks.any(hook => hook.start <= at < hook.start + hook.length)
    }

    if is_hooked {
      expect patch.remove(image, made.author.name) fails :damaged(_)
    }
  }
}

test "a message about an overlap says which is the hook" {
  var image = with_edits([Made { author: :ann, start: 8, length: 2 }])
  samples.add_hook(edit image, 512, "bob", 0, 9, [9])
  expect damage.in_all(image, survey.of(image)).map(found => "{found}") == [
    "the edit that ann made at 0x000008..0x00000a overlaps the hook that bob made at 0x000009..0x00000a",
    "the hook that bob made at 0x000009..0x00000a overlaps the edit that ann made at 0x000008..0x00000a",
  ]
}
