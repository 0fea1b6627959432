// Counts the shapes of a drawing that are right, and those that are in place.
import ./drawing { Shape }
import ./flaws { flaws_of, is_in_place, is_right }
import ./matching { match_shapes }
import ./slice { Section }

pub data Tally { in_place: Int, right: Int }

// Pairs the shapes where they stand, and counts them.
pub fn tally_of(drawing: [Shape], sections: [Section]) -> Tally {
  spec pairs = match_shapes(sections, drawing)
  claim result.in_place == count_in_place(drawing, sections, pairs)
  claim result.right == count_right(drawing, sections, pairs)

  partners = match_shapes(sections, drawing)
  Tally {
    in_place: count_in_place(drawing, sections, partners),
    right: count_right(drawing, sections, partners),
  }
}

// A shape earns one point for being in place, and another for being right.
pub fn Tally.credit(self) -> Int { @in_place + @right }

pub fn count_right(drawing: [Shape], sections: [Section], partners: [Int?]) -> Int {
  require partners.size == sections.size

  claim result == range_list(0, sections.size)
    .count(at => partners[at] is some(drawn) and flaws_of(drawing[drawn], sections[at]).is_empty())

  var count = 0
  for at, partner in partners {
    if is_right(drawing[partner else continue], sections[at]) { count += 1 }
  }

  count
}

pub fn count_in_place(drawing: [Shape], sections: [Section], partners: [Int?]) -> Int {
  require partners.size == sections.size

  claim result == range_list(0, sections.size)
    .count(at => partners[at] is some(drawn) and is_in_place(drawing[drawn], sections[at]))
  claim if result > 0 {
    any shape in drawing {
      any section in sections { is_in_place(shape, section) }
    }
  }

  var count = 0
  for at, partner in partners {
    if is_in_place(drawing[partner else continue], sections[at]) { count += 1 }
  }

  count
}
