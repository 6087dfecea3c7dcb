// A doubt is a point that the professor has been talked out of. It rules out the readings that
// would lead her back to it, but never the last reading of a scrap.
import ./claims { Point }
import ./evidence { Clue, Reading }

pub spec fn forces(clue: Clue, point: Point) -> Bool {
  every reading in clue { point.follows_from(reading) }
}

// Returns a reading of a scrap that leads to the point however it's read, if there is one.
pub fn clincher(clues: [Clue], point: Point) -> Reading? {
  claim if result is none {
    every clue in clues { not forces(clue, point) }
  }

  claim if result is some(reading) {
    any clue in clues { clue.has(reading) and forces(clue, point) }
  }

  clue = try clues.first_where(each_clue => each_clue.all(reading => point.follows_from(reading)))
  clue[0]
}

// The reading leads to none of the doubted points.
pub spec fn respects(reading: Reading, doubts: [Point]) -> Bool {
  every doubt in doubts { not doubt.follows_from(reading) }
}

// Every scrap can still be read in a way that respects the doubts.
pub spec fn leave_room(doubts: [Point], clues: [Clue]) -> Bool {
  every clue in clues {
    any reading in clue { respects(reading, doubts) }
  }
}

// `narrow` has just the readings in `wide` that respect the doubts.
pub spec fn narrows(narrow: [Clue], wide: [Clue], doubts: [Point]) -> Bool {
  narrow.size == wide.size and every at, clue in narrow {
    (every reading in clue { wide[at].has(reading) and respects(reading, doubts) })
      and every reading in wide[at] {
        if respects(reading, doubts) { clue.has(reading) }
      }
  }
}

pub fn without(clues: [Clue], point: Point) -> List<Clue> {
  proved require every clue in clues { not forces(clue, point) }
  claim narrows(result, clues, [point])

  clues.map(clue => Clue(clue.filter(reading => not point.follows_from(reading))))
}

pub proof fn room_for_one_more(left: [Clue], clues: [Clue], heeded: [Point], doubt: Point) {
  require narrows(left, clues, heeded)
  claim leave_room(heeded + [doubt], clues) == every clue in left { not forces(clue, doubt) }
}
