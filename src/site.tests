import ./world { Mouthful }

fn dropping(day: Day, dish: Food, take swallowed: List<Food> = []) -> Dropping {
  meal = Meal { place: world.home(dish), helping: dish.one, mouthful: Mouthful { dish, swallowed } }
  digestion.digest(day, [meal])
}

fn site_of(droppings: [Dropping], seed: u8 = 1) -> Site {
  var rng = random.new(seed)
  Site(droppings, edit rng)
}

test "the first find is never an empty one, if there's a choice" (seed: u8) {
  var site =
    site_of([dropping(:monday, :fern), dropping(:tuesday, :fig), dropping(:friday, :worm)], seed)
  expect site.dig(none) and site.dug[0].day == :tuesday
}

test "each dropping can be dug up once" {
  var site = site_of([dropping(:monday, :fig), dropping(:friday, :fish)])
  expect site.dig(:friday) and site.professor.theory.menu == [:fish]
  expect not site.dig(each(Day.friday, Day.sunday))
  expect site.dig(none)
  expect not site.dig(none)
}

test "a scrap traces back through the prey that carried it" {
  var site = site_of([dropping(:monday, :frog, [:snail])])
  expect site.origin(Label { fossil: 0, scrap: 0 }) is none
  _ = site.dig(none)
  expect site.origin(Label { fossil: 0, scrap: 0 }) is some(origin)
    and origin.meal.mouthful.dish == :frog
    and origin.source == :snail
}

fn dug_site(droppings: [Dropping]) -> Site {
  var site = site_of(droppings)
  _ = site.dig(:monday)
  site
}

test "only a challenge that she gave way to, or a dish that she accepted, is a step" {
  var site = dug_site([dropping(:monday, :fish), dropping(:friday, :fig)])
  expect site.challenge(:hunter) is :stands_firm(_) and not site.suggest(:egg)
  expect site.undo() is none

  expect site.challenge(:named_for(:fish)) is :gives_way and site.suggest(:fish)
  expect site.challenge(:lived(:river)) is :gives_way and site.dig(:friday)
  expect site.undo() == :doubt(:lived(:river))
  expect site.undo() == :suggestion(:fish)
  expect site.undo() == :doubt(:named_for(:fish))
  expect site.undo() is none and site.dug.size == 2
}

test "she goes back to her old menu, though the new one is just as short" {
  var site = dug_site([dropping(:monday, :triceratops)])
  expect site.suggest(:longneck) and site.professor.menu() == [:longneck]
  _ = site.undo()
  expect site.professor.menu() == [:duckbill]
}

test "something that I'd said before goes back to its old place in her memory" {
  var site = dug_site([dropping(:monday, :triceratops)])
  for dish in [Food.triceratops, Food.longneck, Food.triceratops] { _ = site.suggest(dish) }
  _ = site.undo()
  expect site.professor.memory == [:suggestion(:longneck), :suggestion(:triceratops)]
}

test "after an undo, she still explains what was dug up since the step" {
  var site = dug_site([dropping(:monday, :fig), dropping(:friday, :egg)])
  expect site.suggest(:shrew) and site.dig(:friday)
  _ = site.undo()
  expect site.professor.menu() == [:fig, :egg]
}

type Move = dig | challenge(pick: u8) | suggest(pick: u8)

fn Site.play(edit self, move: Move) {
  standing = @professor.claims()
  likely = @professor.evidence.clues.flat_map(clue => clue.map(reading => reading.story.dish))
  match move {
    :dig => _ = @dig(none)
    :challenge(pick) => _ = @challenge(standing[pick % standing.size].point)
    :suggest(pick) => _ = @suggest(likely[pick % likely.size])
  }
}

type Moves = List<Move> where it.size <= 12

test "steps that I take back leave no trace, whatever was dug up in between" (
  kept: Moves,
  regretted: Moves,
  seed: u8,
) {
  var rng = random.new(seed)
  hard = Food.all.filter(food => food.remnant is not none)
  var site = site_of(Day.all.map(day => dropping(day, hard[rng.below(hard.size)])))
  _ = site.dig(none)
  for move in kept { site.play(move) }

  var silent = copy site
  for move in regretted {
    site.play(move)
    if move is :dig { silent.play(move) }
  }

  while site.steps.size > silent.steps.size { _ = site.undo() }
  expect site.professor == silent.professor
}
