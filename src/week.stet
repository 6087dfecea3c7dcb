// The animal's week: where it is, what it has eaten today, and the droppings of earlier days.
import random
import ./digestion { Day, Dropping, Meal }
import ./sentences { Order }
import ./world { Food, Mouthful, Place, follows_web }

// How often an animal that's eaten turns out to have something in its belly.
const full_belly_chance = 0.7

pub type Week {
  pub readonly place: Place,
  pub readonly visited: List<Place>,
  pub readonly meals: List<Meal> = [],  // These are today's, and haven't been digested yet.
  pub readonly droppings: List<Dropping> = [],
  nights: Size = 0,
}

pub fn Week.new(place: Place) -> Week { Week { place, visited: [place] } }

// Returns none once the week is over.
pub fn Week.today(self) -> Day? { Day.all.get(@nights) }

pub fn Week.go(edit self, place: Place) {
  claim identical(@meals, old @meals) and identical(@droppings, old @droppings)

  @place = place
  @visited.push_unique(place)
}

// The belly holds what the player said, as far as the food web allows, and then whatever chance
// adds.
fn fill_belly(order: Order, edit rng: random.Rng) -> Mouthful {
  claim result.dish == order.dish and follows_web(result.dish, result.swallowed)
  claim if follows_web(order.dish, order.swallowed) {
    result.swallowed.starts_with(order.swallowed)
  }

  var swallowed = List<Food>()
  for prey in order.swallowed {
    if not world.diet(swallowed.last() else order.dish).has(prey) { break }
    swallowed.push(prey)
  }

  while rng.chance(full_belly_chance) {
    prey = rng.choice(world.diet(swallowed.last() else order.dish)) else break
    swallowed.push(prey)
  }

  Mouthful { dish: order.dish, swallowed }
}

fn helping(order: Order) -> Text {
  match order.amount {
    :one => order.dish.one
    :counted(count) => "{count.with_commas()} {order.dish.many}"
    :several => "some {order.dish.many}"
    :heaps => "heaps of {order.dish.many}"
  }
}

// If the dish doesn't live here, the animal walks to its home first.
pub fn Week.eat(edit self, order: Order, edit rng: random.Rng) -> Meal {
  claim @meals == old @meals + [result] and result.mouthful.dish == order.dish
  claim identical(@droppings, old @droppings)

  if not @place.offers(order.dish) { @go(world.home(order.dish)) }
  meal = Meal { place: @place, helping: helping(order), mouthful: fill_belly(order, edit rng) }
  @meals.push(meal)
  meal
}

// A day with any meals leaves one dropping, of exactly those meals.
pub fn Week.sleep(edit self) {
  require @today() is not none
  claim @meals.is_empty()
  claim if (old @meals).is_empty() {
    @droppings == old @droppings
  } else {
    @droppings.last() is some(last)
      and @droppings == old @droppings + [last]
      and last.meals == old @meals
      and last.day == old @today()
  }

  day = Day.all[@nights]
  if not @meals.is_empty() {
    @droppings.push(digestion.digest(day, replace(edit @meals, [])))
  }

  @nights += 1
}
