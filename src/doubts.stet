// A doubt is a point that the professor has been talked out of. It rules out the readings that
// would lead her back to it, but never the last reading of a scrap.
import ./claims { Point }
import ./evidence { Clue, Reading }

pub spec fn forces(clue: Clue, point: Point) -> Bool {
  every reading in clue { point.follows_from(reading) }
}

// Returns a reading of a scrap that leads to the point however it's read, if there is one.
pub fn clincher(clues: [Clue], point: Point) -> Reading? {
  claim if result is none {
    every clue in clues { not forces(clue, point) }
  }

  claim if result is some(reading) {
    any clue in clues { clue.has(reading) and forces(clue, point) }
  }

  clue = try clues.first_where(each_clue => each_clue.all(reading => point.follows_from(reading)))
  clue[0]
}

spec fn narrows(narrow: [Clue], wide: [Clue]) -> Bool {
  narrow.size == wide.size and every at, clue in narrow {
    every reading in clue { wide[at].has(reading) }
  }
}

pub spec fn avoids(clues: [Clue], point: Point) -> Bool {
  every clue in clues {
    every reading in clue { not point.follows_from(reading) }
  }
}

fn without(clues: [Clue], point: Point) -> List<Clue> {
  proved require every clue in clues { not forces(clue, point) }
  claim narrows(result, clues) and avoids(result, point)

  clues.map(clue => Clue(clue.filter(reading => not point.follows_from(reading))))
}

// Heeds each doubt in turn, unless the scraps and the doubts before it leave no way around it.
pub fn heed(doubts: [Point], clues: [Clue]) -> List<Clue> {
  claim narrows(result, clues)
  claim if doubts.first() is some(first) and every clue in clues { not forces(clue, first) } {
    avoids(result, first)
  }

  var left = clues.list()
  for at, doubt in doubts {
    invariant if at == 0 { left == clues }

    if clincher(left, doubt) is none { left = without(left, doubt) }
  }

  left
}
