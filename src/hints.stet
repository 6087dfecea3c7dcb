// What the player has talked the professor out of or into, and how much of it she can heed at once.
import ./claims { Point }
import ./doubts { leave_room, narrows, respects }
import ./evidence { Clue, Evidence, Label, Reading, is_sound }
import ./suggestions { gives_each_a_scrap, make_room }
import ./world { Food, Mouthful }

pub type Hint = doubt(Point) | suggestion(Food)

pub spec fn doubts_in(hints: [Hint]) -> [Point] {
  claim every point: Point { result.has(point) == hints.has(:doubt(point)) }

  hints.filter_map(hint => if hint is :doubt(point) { some(point) } else { none })
}

pub spec fn dishes_in(hints: [Hint]) -> [Food] {
  claim every dish: Food { result.has(dish) == hints.has(:suggestion(dish)) }

  hints.filter_map(hint => if hint is :suggestion(dish) { some(dish) } else { none })
}

// With no reading that leads to a doubted point, every scrap can still be explained, and each
// suggested dish can have a scrap of its own.
pub spec fn fit(hints: [Hint], shown: Evidence) -> Bool {
  leave_room(doubts_in(hints), shown.clues)
    and any readings: List<Reading> { bear_out(readings, hints, shown) }
}

pub spec fn bear_out(readings: [Reading], hints: [Hint], shown: Evidence) -> Bool {
  gives_each_a_scrap(readings, dishes_in(hints)) and every reading in readings {
    is_sound(reading, shown.fossils) and respects(reading, doubts_in(hints))
  }
}

// The hints that count: each in turn, if it fits with the scraps and with those before it.
pub spec fn in_force(hints: [Hint], shown: Evidence) -> [Hint] {
  last = hints.last() else return []
  before = in_force(hints[..hints.size - 1], shown)
  if fit(before + [last], shown) { before + [last] } else { before }
}

// The readings that her doubts leave open, and the dishes that have to be on her menu.
pub data Heeded { clues: List<Clue>, dishes: List<Food> }

// The clues and dishes are just what these hints leave open and call for.
pub spec fn stand_for(clues: [Clue], dishes: [Food], hints: [Hint], shown: Evidence) -> Bool {
  narrows(clues, shown.clues, doubts_in(hints))
    and every dish: Food { dishes.has(dish) == dishes_in(hints).has(dish) }
}

// So the clues that are left are all that's needed to tell whether the hints fit.
proof fn room_is_fit(clues: [Clue], dishes: [Food], hints: [Hint], shown: Evidence) {
  require stand_for(clues, dishes, hints, shown)
  claim fit(hints, shown)
    == any readings: List<Reading> { make_room(readings, dishes, clues, shown.fossils) }

  doubts.what_is_left(clues, shown, doubts_in(hints))
  prove every at, clue in shown.clues {
    clue.has(clues[at][0]) and respects(clues[at][0], doubts_in(hints))
  }

  prove every readings: List<Reading> {
    bear_out(readings, hints, shown) == make_room(readings, dishes, clues, shown.fossils)
  }
}

// The newest hint comes first.
pub fn heed(hints: [Hint], shown: Evidence) -> Heeded {
  claim stand_for(result.clues, result.dishes, in_force(hints, shown), shown)

  var clues = shown.clues, dishes = List<Food>()
  for at, hint in hints {
    invariant stand_for(clues, dishes, in_force(hints[..at], shown), shown)

    spec heeded = in_force(hints[..at], shown)
    spec more = heeded + [hint]
    match hint {
      :doubt(point) => {
        prove doubts_in(more) == doubts_in(heeded) + [point]
        proof doubts.room_for_one_more(clues, shown.clues, doubts_in(heeded), point)
        if doubts.clincher(clues, point) is not none { continue }
        left = doubts.without(clues, point)
        proof room_is_fit(left, dishes, more, shown)
        if suggestions.have_room(dishes, left, shown.fossils) { clues = left }
      }
      :suggestion(dish) => if not dishes.has(dish) {
        dishes.push(dish)
        proof room_is_fit(clues, dishes, more, shown)
        if not suggestions.have_room(dishes, clues, shown.fossils) { _ = dishes.pop() }
      }
    }
  }

  Heeded { clues, dishes }
}

// If the newest hints fit together, no older one can unseat them.
pub proof fn newest_are_in_force(hints: [Hint], count: Int, shown: Evidence) {
  require 0 <= count <= hints.size, every size in 1..=count { fit(hints[..size], shown) }
  claim hints[..count].is_prefix_of(in_force(hints, shown))
  claim if count == hints.size { in_force(hints, shown) == hints }

  if hints.size > 0 {
    spec older = hints[..hints.size - 1]
    newest_are_in_force(older, min(count, older.size), shown)
  }
}

pub proof fn doubt_fits(point: Point, shown: Evidence) {
  require every clue in shown.clues { not doubts.forces(clue, point) }
  claim fit([:doubt(point)], shown)

  prove bear_out([], [:doubt(point)], shown)
}

// A dish whose belly could have left a scrap has left its hard part too, if it has one.
pub proof fn suggestion_fits(reading: Reading, shown: Evidence) {
  require is_sound(reading, shown.fossils)
  claim fit([:suggestion(reading.story.dish)], shown)

  spec dish = reading.story.dish
  if dish.remnant is some(remnant) {
    spec scrap = shown.fossils[reading.label.fossil].remnants.find(remnant) else 0
    spec own = Reading {
      label: Label { ..reading.label, scrap },
      remnant,
      story: Mouthful { dish },
      place: reading.place,
    }

    prove bear_out([own], [:suggestion(dish)], shown)
  } else {
    prove bear_out([reading], [:suggestion(dish)], shown)
  }
}
