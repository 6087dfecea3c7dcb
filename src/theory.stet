// Chooses a short menu, and a reading of each scrap to go with it.
import ./digestion { Fossil }
import ./evidence { Clue, Reading, are_separate, is_among }
import ./menus
import ./suggestions { gives_each_a_scrap }
import ./world { Food }

// There's a reading for each find, in the order of their tags. A find is a run of like scraps that
// she reads alike, and its reading has the first one's tag.
pub data Theory { menu: List<Food> = [], readings: List<Reading> = [] }

pub spec fn explains(menu: [Food], clues: [Clue]) -> Bool {
  every clue in clues {
    any reading in clue { menu.has(reading.story.dish) }
  }
}

pub spec fn is_blamed(dish: Food, readings: [Reading]) -> Bool {
  any reading in readings { reading.story.dish == dish }
}

// The dishes that would explain a clue. Those in `favored` come first, and then the simplest.
fn suspects(clue: Clue, favored: [Food]) -> List<Food> {
  claim every reading in clue { result.has(reading.story.dish) }
  claim every dish in result {
    any reading in clue { reading.story.dish == dish }
  }

  claim result.size > 0

  var dishes = List<Food>()
  for reading in clue { dishes.push_unique(reading.story.dish) }
  dishes.sorted_by(dish => not favored.has(dish))
}

fn reading_on(menu: [Food], clue: Clue) -> Reading {
  proved require any reading in clue { menu.has(reading.story.dish) }
  claim clue.has(result) and menu.has(result.story.dish)

  clue.first_where(reading => menu.has(reading.story.dish)) else panic("the menu explains the clue")
}

// Among the shortest menus that have the suggested dishes, this leans toward `favored`, so that
// nobody changes her mind for nothing.
pub fn simplest(clues: [Clue], fossils: [Fossil], suggested: [Food], favored: [Food]) -> Theory {
  proved require are_separate(clues, fossils)
  claim every reading in result.readings { is_among(reading, clues, fossils) }
  claim every clue in clues {
    any reading in result.readings { reading.label == clue[0].label }
  }

  claim gives_each_a_scrap(result.readings, suggested)
  claim every reading in result.readings { result.menu.has(reading.story.dish) }
  claim every dish in result.menu { is_blamed(dish, result.readings) }
  claim every menu: List<Food> {
    if explains(menu, clues) and every dish in suggested { menu.has(dish) } {
      menu.size >= result.menu.size
    }
  }

  needs = clues.map(clue => suspects(clue, favored)) + suggested.map(dish => List.filled(1, dish))
  menu = menus.shortest(needs)
  usual = clues.map(clue => reading_on(menu, clue))
  readings = suggestions.reread(usual, suggested, clues, fossils)

  prove every at, dish in suggested { menu.has(dish) } by { prove needs[clues.size + at] == [dish] }
  prove every reading in readings {
    is_among(reading, clues, fossils) and menu.has(reading.story.dish)
  }

  prove every at, clue in clues {
    any reading in readings { reading.label == clue[0].label }
  } by {
    prove usual[at].label == clue[0].label
  }

  prove every at, clue in clues {
    every reading in readings {
      if reading.label == clue[0].label { needs[at].has(reading.story.dish) }
    }
  }

  // A dish that no reading blames could be left off, and the menu wouldn't be a shortest one.
  prove every dish in menu { is_blamed(dish, readings) } by {
    spec rest = menu.filter(other => other != dish)
    prove if not is_blamed(dish, readings) { menus.meets(rest, needs) }
  }

  Theory { menu, readings }
}
