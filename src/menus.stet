// Finds a shortest menu. A need is a list of dishes, any one of which would explain some scrap.
import ./world { Food }

pub spec fn meets(menu: [Food], needs: [List<Food>]) -> Bool {
  every need in needs {
    any dish in need { menu.has(dish) }
  }
}

spec fn takes_more_than(room: Int, needs: [List<Food>]) -> Bool {
  every menu: List<Food> {
    if meets(menu, needs) { menu.size > room }
  }
}

spec fn unmet(needs: [List<Food>], dish: Food) -> [List<Food>] {
  needs.filter(need => not need.has(dish))
}

// A menu without one of its dishes still meets the needs that the dish didn't.
proof fn dish_takes_a_place(menu: List<Food>, needs: [List<Food>], dish: Food, room: Int) {
  require meets(menu, needs), takes_more_than(room - 1, unmet(needs, dish))
  claim if menu.has(dish) { menu.size > room }

  spec rest = menu.filter(other => other != dish)
  prove meets(rest, unmet(needs, dish))
}

// Returns a menu of at most `room` dishes that meets the needs, if there is one.
fn menu_within(needs: [List<Food>], room: Size) -> List<Food>? {
  claim if result is some(menu) { meets(menu, needs) and menu.size <= room }
  claim if result is none { takes_more_than(room, needs) }

  // Starting with the need that has the fewest dishes keeps the search small.
  need = needs.min_by(each_need => each_need.size) else return List<Food>()
  if room == 0 { return none }
  for dish in need {
    if menu_within(needs.filter(other => not other.has(dish)), room - 1) is some(rest) {
      return rest + [dish]
    }
  }

  prove every menu: List<Food> {
    every dish in need {
      if meets(menu, needs) and menu.has(dish) { menu.size > room }
    }
  } by {
    if meets(menu, needs) { dish_takes_a_place(menu, needs, dish, room) }
  }

  none
}

// Between menus of one length, this leans toward the dishes that come first in their needs.
pub fn shortest(needs: [List<Food>]) -> List<Food> {
  proved require every need in needs { need.size > 0 }
  claim meets(result, needs)
  claim every menu: List<Food> {
    if meets(menu, needs) { menu.size >= result.size }
  }

  var room: Size = 0
  loop {
    // Every smaller size has been ruled out, so the first menu found is a shortest one.
    invariant every menu: List<Food> {
      if meets(menu, needs) { menu.size >= room }
    }

    if menu_within(needs, room) is some(menu) { return menu }
    room += 1
  }
}
