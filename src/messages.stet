// What the commands say about a change, or about why they wouldn't make it.
import ./add_on { AddOn, Part }
import ./allocate { NoRoom }
import ./damage { Damage }
import ./declaration { CannotDeclare }
import ./patch { CannotInstall, CannotRemove }
import ./span { Address, Span }
import ./tag

// Lists the pieces, then the edits, and then the hooks.
pub fn installed(new: AddOn, contents: [Span]) -> Text {
  var text = "installed {new.name} version {new.version}\n", hooks = ""
  for number, part in new.parts {
    match part {
      :piece(piece) => text.add("  {contents[number]}  piece {piece.name}\n")
      :change(change) => if change.hook is some(hook) {
        hooks.add("  {change.site()}  hook {hook.name}, with its copy at {contents[number]}\n")
      } else {
        text.add("  {change.site()}  edit\n")
      }
    }
  }

  text + hooks
}

pub fn removed(name: Str, damage: [Damage]) -> Text {
  var text = "removed {name}\n"
  for found in damage { text.add("  even though {found}\n") }
  for left in left_by_force(damage) {
    part = if left.site is some(site) {
      "its {left.kind.noun} at {site}"
    } else {
      "any edit whose tag is missing"
    }

    text.add("  {part} wasn't undone, so the game may still use the freed space\n")
  }

  text
}

// An edit or a hook that can't be undone, because its record is damaged. With no site, it stands
// for those whose tags can't be found.
data Left { kind: tag.Kind, site: Span? }

fn left_by_force(damage: [Damage]) -> List<Left> {
  var left = damage.filter_map(found => match found.kind {
    :original_lost(site) => some(Left { kind: :plain_edit, site })
    :copy_lost(site) => some(Left { kind: :hook, site })
    else => none
  })

  left.sort_by(part => part.site?.start else 0)
  if damage.any(found => found.kind is :tags_lost) {
    left.push(Left { kind: :plain_edit, site: none })
  }

  left
}

pub fn cannot_install(new: AddOn, refusal: CannotInstall) -> Text {
  reasons: List<Text> = match refusal {
    :already_installed(version) => [
      "version {version} is installed already: use `upgrade` to replace it",
    ]
    :nothing_to_upgrade => ["there's no version of it to upgrade: use `install`"]
    :newer_installed(version) => ["version {version} is installed, which is newer"]
    :damaged(damage) => damage_reasons(damage)
    :conflicts(conflicts) => conflicts.map(conflict => "{conflict}")
    :chain_full(site) => [
      "the chain of hooks at {site} has no newer place left: remove them, and install them again",
    ]
    :no_room(reason) => [no_room(new, reason)]
    :would_complete_tag(at) => accidental_tag_reasons(at)
    :would_be_misread => [
      "it couldn't be removed again, as untagged data in the filler would hide its tags",
    ]
  }

  refusal_text("install {new.name}", reasons)
}

pub fn cannot_remove(name: Str, refusal: CannotRemove) -> Text {
  reasons: List<Text> = match refusal {
    :not_installed => ["it isn't installed"]
    :would_complete_tag(at) => accidental_tag_reasons(at)
    :damaged(damage) => damage_reasons(damage)
  }

  refusal_text("remove {name}", reasons)
}

pub fn cannot_declare(refusal: CannotDeclare) -> Text {
  reasons: List<Text> = match refusal {
    :invalid(mistake) => ["{mistake}"]
    :overlaps(overlaps) => overlaps.map(overlap => {
      "the area {overlap.area} overlaps the filler area {overlap.declared}, which is declared already"
    })
    :in_use(tenants) => tenants.map(tenant => {
      "the filler area {tenant.area} has a tag of {tenant.owner}, so its byte can't be changed"
    })
    :covers(covered) => covered.map(part => {
      "the area {part.area} overlaps the {part.kind.noun} that {part.owner} made at {part.site}"
    })
    :would_damage(damage) =>
      damage.map(found => "with the tags that are in the new filler, {found}")
  }

  refusal_text("declare more filler", reasons)
}

fn damage_reasons(damage: [Damage]) -> List<Text> {
  var reasons = damage.map(found => "{found}")
  if damage.any(found => found.kind is :tags_lost) {
    reasons.push("its other tags may be in filler that isn't declared yet, so try `declare` first")
  }

  reasons.push("`remove --force` takes out what's left of a damaged add-on")
  left = left_by_force(damage)
  var parts = List<Str>()
  if left.any(part => part.kind == :plain_edit) { parts.push("an edit") }
  if left.any(part => part.kind == :hook) { parts.push("a hook") }
  if not parts.is_empty() {
    reasons.push("that may leave {parts.join(" or ")} in the game, so keep a copy of the image")
  }

  reasons
}

fn accidental_tag_reasons(at: Address) -> List<Text> {
  [
    "with it gone, the data at {span.hex(at)} would be read as a tag, which could hide a real one",
    "remove the add-on that comes after it in the map first, or change that data",
  ]
}

fn refusal_text(action: Str, reasons: [Text]) -> Text {
  "can't {action}, so nothing was changed:\n  {reasons.join("\n  ")}"
}

fn no_room(new: AddOn, reason: NoRoom) -> Text {
  match reason {
    :in_total(needed, free) =>
      "it needs {needed.with_noun("byte")} with its tags, and only {free.with_commas()} are free"
    :no_arrangement =>
      "there are enough free bytes, but no way was found to fit it all in the holes"
    :for_request(number) => {
      part = new.parts[number]
      size = patch.request_for(new.name, part).size().with_noun("byte")
      var text = "no hole has room for {contents_of(part)}, which needs {size} with its tag"
      if part.bank() is some(bank) { text.add(", in bank {bank}") }
      if part.alignment() > 1 { text.add(", aligned to {part.alignment()}") }
      text
    }
  }
}

fn contents_of(part: Part) -> Text {
  match part {
    :piece(piece) => "the piece {piece.name}"
    :change(change) => if change.hook is some(hook) {
      "the copy for the hook {hook.name}"
    } else {
      "the record of the edit at {change.site()}"
    }
  }
}
