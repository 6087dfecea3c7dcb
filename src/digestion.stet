// Turns a day's meals into a dropping.
import ./world { Food, Mouthful, Place, Remnant }

pub table Day | title: Str {
  monday      | "Monday"
  tuesday     | "Tuesday"
  wednesday   | "Wednesday"
  thursday    | "Thursday"
  friday      | "Friday"
  saturday    | "Saturday"
  sunday      | "Sunday"
}

// `helping` is how the story tells it, such as "3 fish".
pub data Meal { place: Place, helping: Text, mouthful: Mouthful }

// `meal` is a position in the dropping's meals, and `source` is the food that the scrap was part
// of.
pub data Scrap { remnant: Remnant, meal: Size, source: Food }

pub spec fn contains(meal: Meal, food: Food) -> Bool {
  food == meal.mouthful.dish or meal.mouthful.swallowed.has(food)
}

pub spec fn could_happen(meals: [Meal]) -> Bool {
  every meal in meals {
    world.follows_web(meal.mouthful.dish, meal.mouthful.swallowed)
      and meal.place.offers(meal.mouthful.dish)
  }
}

spec fn traces_back(scrap: Scrap, meals: [Meal]) -> Bool {
  scrap.meal < meals.size
    and contains(meals[scrap.meal], scrap.source)
    and scrap.source.remnant == scrap.remnant
}

spec fn spares(scraps: [Scrap], meal: Int, food: Food) -> Bool {
  food.remnant is none or any scrap in scraps { scrap.meal == meal and scrap.source == food }
}

spec fn hard_food_count(meal: Meal) -> Int {
  meal.mouthful.swallowed.count(food => food.remnant is not none)
    + if meal.mouthful.dish.remnant is none { 0 } else { 1 }
}

pub type Dropping {
  pub readonly day: Day,
  pub readonly meals: List<Meal>,
  pub readonly scraps: List<Scrap>,
}
  // Every scrap is the hard part of something in one particular meal, so soft food leaves none.
  claim every scrap in @scraps { traces_back(scrap, @meals) }

  // Every hard part survives, whether it was the dish's own or inside the dish.
  claim every at, meal in @meals {
    every food: Food {
      if contains(meal, food) { spares(@scraps, at, food) }
    }
  }

  // Their order says nothing about which shared a meal.
  claim @scraps.is_sorted_by(scrap => Int(scrap.remnant))

  // Nothing leaves more than one scrap.
  claim @scraps.size == @meals.sum(meal => hard_food_count(meal))

fn hard_parts(meal: Meal, at: Size) -> List<Scrap> {
  claim every scrap in result {
    scrap.meal == at and contains(meal, scrap.source) and scrap.source.remnant == scrap.remnant
  }

  claim every food: Food {
    if contains(meal, food) { spares(result, at, food) }
  }

  claim result.size == hard_food_count(meal)

  meal.mouthful.foods()
    .filter_map(source => { Scrap { remnant: try source.remnant, meal: at, source } })
}

pub fn digest(day: Day, take meals: List<Meal>) -> Dropping {
  claim result.day == day and result.meals == old meals

  var scraps = List<Scrap>()
  for at, meal in meals { scraps.append(hard_parts(meal, at)) }

  scraps.sort_by(scrap => Int(scrap.remnant))
  Dropping { day, meals, scraps }
}

// All that the rock keeps of a dropping: no day, no meals and no sources.
pub data Fossil { remnants: List<Remnant> }

pub fn Dropping.fossil(self) -> Fossil {
  claim result.remnants.size == @scraps.size
  claim every at, scrap in @scraps { result.remnants[at] == scrap.remnant }

  Fossil { remnants: @scraps.map(scrap => scrap.remnant) }
}
