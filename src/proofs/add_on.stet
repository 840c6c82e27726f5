// What each step of reading an add-on hands to the next, so that its parts come out well formed.
part of add_on

spec fn has_pieces_first(order: [Int], sections: [Section]) -> Bool {
  (every at in order { 0 <= at < sections.size }) and every i in 0..order.size {
    every j in 0..i {
      if sections[order[i]].kind == :piece { sections[order[j]].kind == :piece }
    }
  }
}

// Whether the parts that have been read are all pieces, and so are their sections.
spec fn Draft.has_only_pieces(self, sections: [Section]) -> Bool {
  @parts.size == sections.size and every at, section in sections {
    if @parts[at] is some(part) { part is :piece(_) and section.kind == :piece }
  }
}

// Whether each part that's been read is well formed, and is a piece just if its section is.
spec fn Draft.matches(self, sections: [Section]) -> Bool {
  @parts.size == sections.size and every at, section in sections {
    if @parts[at] is some(part) {
      part.is_well_formed() and (part is :piece(_)) == (section.kind == :piece)
    }
  }
}
