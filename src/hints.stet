// What the player has talked the professor out of or into, and how much of it she can heed at once.
import ./claims { Point }
import ./doubts { leave_room, narrows, respects }
import ./evidence { Clue, Evidence, Reading, is_sound }
import ./suggestions { gives_each_a_scrap }
import ./world { Food }

pub type Hint = doubt(Point) | suggestion(Food)

pub spec fn doubts_in(hints: [Hint]) -> [Point] {
  claim every point: Point { result.has(point) == hints.has(:doubt(point)) }

  hints.filter_map(hint => if hint is :doubt(point) { some(point) } else { none })
}

pub spec fn dishes_in(hints: [Hint]) -> [Food] {
  claim every dish: Food { result.has(dish) == hints.has(:suggestion(dish)) }

  hints.filter_map(hint => if hint is :suggestion(dish) { some(dish) } else { none })
}

// With no reading that leads to a doubted point, every scrap can still be explained, and each
// suggested dish can have a scrap of its own.
pub spec fn fit(hints: [Hint], shown: Evidence) -> Bool {
  leave_room(doubts_in(hints), shown.clues) and any readings: List<Reading> {
    gives_each_a_scrap(readings, dishes_in(hints)) and every reading in readings {
      is_sound(reading, shown.fossils) and respects(reading, doubts_in(hints))
    }
  }
}

// The hints that count: each in turn, if it fits with the scraps and with those before it.
pub spec fn in_force(hints: [Hint], shown: Evidence) -> [Hint] {
  last = hints.last() else return []
  before = in_force(hints[..hints.size - 1], shown)
  if fit(before + [last], shown) { before + [last] } else { before }
}

// The readings that her doubts leave open, and the dishes that have to be on her menu.
pub data Heeded { clues: List<Clue>, dishes: List<Food> }

pub fn heed(hints: [Hint], shown: Evidence) -> Heeded {
  claim narrows(result.clues, shown.clues, doubts_in(in_force(hints, shown)))
  claim every dish: Food {
    result.dishes.has(dish) == in_force(hints, shown).has(:suggestion(dish))
  }

  var clues = shown.clues, dishes = List<Food>()
  for hint in hints {
    match hint {
      :doubt(point) => if doubts.clincher(clues, point) is none {
        left = doubts.without(clues, point)
        if suggestions.have_room(dishes, left, shown.fossils) { clues = left }
      }
      :suggestion(dish) => if not dishes.has(dish) {
        dishes.push(dish)
        if not suggestions.have_room(dishes, clues, shown.fossils) { _ = dishes.pop() }
      }
    }
  }

  Heeded { clues, dishes }
}
