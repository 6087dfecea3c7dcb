// A doubt is a point that the professor has been talked out of. It rules out the readings that
// would lead her back to it, but never the last reading of a scrap.
import ./claims { Point }
import ./evidence { Clue, Evidence, Reading, are_separate, is_among, is_sound }

pub spec fn forces(clue: Clue, point: Point) -> Bool {
  every reading in clue { point.follows_from(reading) }
}

// Returns a reading of a scrap that leads to the point however it's read, if there is one.
pub fn clincher(clues: [Clue], point: Point) -> Reading? {
  claim if result is none {
    every clue in clues { not forces(clue, point) }
  }

  claim if result is some(reading) {
    any clue in clues { clue.has(reading) and forces(clue, point) }
  }

  clue = try clues.first_where(each_clue => each_clue.all(reading => point.follows_from(reading)))
  clue[0]
}

// The reading leads to none of the doubted points.
pub spec fn respects(reading: Reading, doubts: [Point]) -> Bool {
  every doubt in doubts { not doubt.follows_from(reading) }
}

// Every scrap can still be read in a way that respects the doubts.
pub spec fn leave_room(doubts: [Point], clues: [Clue]) -> Bool {
  every clue in clues {
    any reading in clue { respects(reading, doubts) }
  }
}

// `narrow` has just the readings in `wide` that respect the doubts.
pub spec fn narrows(narrow: [Clue], wide: [Clue], doubts: [Point]) -> Bool {
  narrow.size == wide.size and every at, clue in narrow {
    (every reading in clue { wide[at].has(reading) and respects(reading, doubts) })
      and every reading in wide[at] {
        if respects(reading, doubts) { clue.has(reading) }
      }
  }
}

pub fn without(clues: [Clue], point: Point) -> List<Clue> {
  proved require every clue in clues { not forces(clue, point) }
  claim narrows(result, clues, [point])

  clues.map(clue => Clue(clue.filter(reading => not point.follows_from(reading))))
}

pub proof fn room_for_one_more(left: [Clue], clues: [Clue], heeded: [Point], doubt: Point) {
  require narrows(left, clues, heeded)
  claim leave_room(heeded + [doubt], clues) == every clue in left { not forces(clue, doubt) }
}

// The clues that are left offer just the sound readings that respect the doubts, for every tag.
pub proof fn what_is_left(left: [Clue], shown: Evidence, doubts: [Point]) {
  require narrows(left, shown.clues, doubts)
  claim are_separate(left, shown.fossils)
  claim every reading: Reading {
    is_among(reading, left, shown.fossils)
      == (is_sound(reading, shown.fossils) and respects(reading, doubts))
  }

  prove every at, clue in left {
    clue[0].label == shown.clues[at][0].label and clue[0].remnant == shown.clues[at][0].remnant
  }

  prove every reading: Reading {
    if is_sound(reading, shown.fossils) and respects(reading, doubts) {
      is_among(reading, left, shown.fossils)
    }
  } by {
    prove evidence.has_clue(shown.clues, reading.label.fossil, reading.remnant)
    prove every at, clue in shown.clues {
      if evidence.is_about(clue[0], reading.label.fossil, reading.remnant) {
        left[at].has(Reading { ..reading, label: clue[0].label })
      }
    }
  }
}
