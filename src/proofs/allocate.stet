// Why no two requests get the same byte, even though the search backs up.
part of allocate

// Whether this hole is there once the choices have been made, one after another.
spec fn is_free(hole: Area, holes: [Area], choices: [Choice]) -> Bool {
  last = choices.last() else return holes.has(hole)
  last.leaves(hole) or (hole != last.hole and is_free(hole, holes, choices[..choices.size - 1]))
}

// Whether each choice took part of a hole that was free at the time.
spec fn can_be_made(holes: [Area], choices: [Choice]) -> Bool {
  last = choices.last() else return true
  earlier = choices[..choices.size - 1]
  can_be_made(holes, earlier)
    and is_free(last.hole, holes, earlier)
    and last.taken.is_within(last.hole.span)
}

proof fn free_holes_are_apart(holes: [Area], choices: [Choice], a: Area, b: Area) {
  require are_apart(holes), can_be_made(holes, choices)
  claim if is_free(a, holes, choices) and is_free(b, holes, choices) and a != b {
    a.span.is_apart_from(b.span)
  }

  if choices.last() is some(last) {
    earlier = choices[..choices.size - 1]
    free_holes_are_apart(holes, earlier, a, b)
    free_holes_are_apart(holes, earlier, a, last.hole)
    free_holes_are_apart(holes, earlier, b, last.hole)
  }
}

proof fn free_hole_is_untaken(holes: [Area], choices: [Choice], hole: Area) {
  require are_apart(holes), can_be_made(holes, choices), is_free(hole, holes, choices)
  claim is_among(hole, holes)
  claim every choice in choices { hole.span.is_apart_from(choice.taken) }

  if choices.last() is some(last) {
    earlier = choices[..choices.size - 1]
    if last.leaves(hole) {
      free_hole_is_untaken(holes, earlier, last.hole)
    } else {
      free_hole_is_untaken(holes, earlier, hole)
      free_holes_are_apart(holes, earlier, hole, last.hole)
    }
  }
}

proof fn choices_are_apart(holes: [Area], choices: [Choice]) {
  require are_apart(holes), can_be_made(holes, choices)
  claim every choice in choices { is_among(choice.hole, holes) }
  claim every i in 0..choices.size {
    every j in 0..i { choices[i].taken.is_apart_from(choices[j].taken) }
  }

  if choices.last() is some(last) {
    choices_are_apart(holes, choices[..choices.size - 1])
    free_hole_is_untaken(holes, choices[..choices.size - 1], last.hole)
  }
}
