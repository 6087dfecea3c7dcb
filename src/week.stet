// The animal's week: where it is, what it has eaten today, and the droppings of earlier days.
import random
import ./actions { Order }
import ./digestion { Day, Dropping, Meal, could_happen }
import ./world { Food, Mouthful, Place, follows_web }

// How often an animal that's eaten turns out to have something in its belly.
const full_belly_chance = 0.7

pub type Week {
  pub readonly place: Place,
  pub readonly visited: List<Place>,
  pub readonly meals: List<Meal> = [],  // These are today's, and haven't been digested yet.
  pub readonly droppings: List<Dropping> = [],
  nights: Size = 0,
  past_days: ProofOnly<List<List<Meal>>> = proof_only([]),  // The meals of each day that's over.
}
  claim @past_days.size == @nights and @nights <= Day.all.size

  // Each day with a meal has left one dropping, of just those meals, and there are no others.
  claim every dropping in @droppings {
    Int(dropping.day) < @nights
      and dropping.meals == @past_days[Int(dropping.day)]
      and not dropping.meals.is_empty()
  }
  claim every day, meals in @past_days {
    @droppings.count(dropping => Int(dropping.day) == day) == if meals.is_empty() { 0 } else { 1 }
  }

  // No meal is left undigested when the week ends.
  claim if @nights == Day.all.size { @meals.is_empty() }
  claim could_happen(@meals) and every dropping in @droppings { could_happen(dropping.meals) }

pub fn Week.new(place: Place) -> Week {
  claim result.today() == :monday and result.meals.is_empty()

  Week { place, visited: [place] }
}

// Returns none once the week is over.
pub fn Week.today(self) -> Day? { Day.all.get(@nights) }

// Each day that has both begun and ended since `earlier` had a meal in it.
pub spec fn Week.ate_daily_since(self, earlier: Week) -> Bool {
  every day, meals in @past_days {
    if day > earlier.nights { not meals.is_empty() }
  }
}

pub fn Week.go(edit self, place: Place) {
  claim identical(@meals, old @meals) and identical(@droppings, old @droppings)
  claim @today() == old @today()

  @place = place
  @visited.push_unique(place)
}

// The belly holds what the player said, as far as the food web allows, and then whatever chance
// adds.
fn fill_belly(order: Order, edit rng: random.Rng) -> Mouthful {
  claim result.dish == order.dish and follows_web(result.dish, result.swallowed)
  claim if follows_web(order.dish, order.swallowed) {
    result.swallowed.starts_with(order.swallowed)
  }

  var swallowed = List<Food>()
  for prey in order.swallowed {
    if not world.diet(swallowed.last() else order.dish).has(prey) { break }
    swallowed.push(prey)
  }

  while rng.chance(full_belly_chance) {
    prey = rng.choice(world.diet(swallowed.last() else order.dish)) else break
    swallowed.push(prey)
  }

  Mouthful { dish: order.dish, swallowed }
}

fn helping(order: Order) -> Text {
  match order.amount {
    :one => order.dish.one
    :counted(count) => "{count.with_commas()} {order.dish.many}"
    :several => "some {order.dish.many}"
    :heaps => "heaps of {order.dish.many}"
  }
}

// If the dish doesn't live here, the animal walks to its home first.
pub fn Week.eat(edit self, order: Order, edit rng: random.Rng) -> Meal {
  require @today() is not none
  claim @meals == old @meals + [result] and result.mouthful.dish == order.dish
  claim identical(@droppings, old @droppings) and @today() == old @today()
  claim if follows_web(order.dish, order.swallowed) {
    result.mouthful.swallowed.starts_with(order.swallowed)
  }

  if not @place.offers(order.dish) { @go(world.home(order.dish)) }
  meal = Meal { place: @place, helping: helping(order), mouthful: fill_belly(order, edit rng) }
  @meals.push(meal)
  meal
}

// A day with any meals leaves one dropping, of exactly those meals.
pub fn Week.sleep(edit self) {
  require @today() is not none
  claim @meals.is_empty() and @past_days == old @past_days + [old @meals]
  claim if (old @meals).is_empty() {
    @droppings == old @droppings
  } else {
    @droppings.last() is some(last)
      and @droppings == old @droppings + [last]
      and last.meals == old @meals
      and last.day == old @today()
  }

  day = Day.all[@nights]
  @past_days = proof_only(@past_days + [@meals])
  if not @meals.is_empty() {
    @droppings.push(digestion.digest(day, replace(edit @meals, [])))
  }

  @nights += 1
}
