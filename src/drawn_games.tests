// Whole games, drawn at random, in which a referee checks every page.
import random
import ./audience { Audience }
import ./digestion { Day }
import ./referee { Referee }
import ./world { Food, Place }

type Count = Int where 1 <= it <= 3

// Each number in `belly` picks from the diet of the food before.
type Step = eat(dish: Food, belly: List<u8>, count: Count) | go(Place) | sleep

// `pick` chooses among the claims that she's making, or the dishes that her scraps could be from.
type Question =
  | dig(Day?)
  | challenge(pick: u8, in_words: Bool)
  | suggest(Food)
  | suggest_likely(pick: u8)
  | undo

type Steps = List<Step> where it.size <= 40
type Questions = List<Question> where it.size <= 20

fn stuffed(dish: Food, belly: [u8]) -> List<Food> {
  var foods: List<Food> = [dish]
  for pick in belly {
    diet = world.diet(foods[foods.size - 1])
    if not diet.is_empty() { foods.push(diet[pick % diet.size]) }
  }

  foods
}

// Returns the week's last page.
fn live(edit referee: Referee, steps: [Step]) -> List<Text> {
  for step in steps {
    match step {
      :eat(dish, belly, count) => referee.eat(stuffed(dish, belly), count)
      :go(place) => referee.go(place)
      :sleep => {
        rows = referee.sleep("sleep")
        if referee.nights == 7 { return rows }
      }
    }
  }

  referee.sleep("skip")
}

fn dig(edit referee: Referee, edit audience: Audience, wanted: Day?) {
  can_find = referee.buried().any(day => wanted is none or wanted == day)
  rows = referee.say("dig {wanted?.title else ""}")
  if can_find {
    found = referee.expect_find(rows)
    expect wanted is none or wanted == found
    audience.see_find(referee, found, rows)
  } else {
    expect not rows.any(row => row.starts_with("Dropping"))
  }
}

fn play(steps: [Step], questions: [Question], seed: u64) {
  var referee = Referee(seed)
  rows = live(edit referee, steps)
  expect referee.game.is_over() == referee.dinners.is_empty()
  if referee.dinners.is_empty() { return }

  first = referee.expect_find(rows)
  if referee.scraps_of(first).is_empty() {
    expect Day.all.all(day => referee.scraps_of(day).is_empty())
  }

  var audience = Audience {}
  audience.see_find(referee, first, rows)
  for question in questions {
    match question {
      :dig(day) => dig(edit referee, edit audience, day)
      :challenge(pick, in_words) => if not audience.standing.is_empty() {
        heard = audience.standing[pick % audience.standing.size]
        audience.challenge(edit referee, heard, in_words)
      }
      :undo => _ = audience.undo(edit referee)
      :suggest(dish) => _ = audience.suggest(edit referee, dish)
      :suggest_likely(pick) => {
        likely = audience.slow.kinds.flat_map(guesses => guesses.map(guess => guess.dish))
        if not likely.is_empty() {
          expect audience.suggest(edit referee, likely[pick % likely.size])
        }
      }
    }
  }

  audience.expect_answers(referee)
  referee.expect_traces()
  referee.expect_ending(audience.menu(), audience.slow.accepted())

  // Whatever has been said, the truth can still win.
  var truths = referee.truths(), rng = random.new(seed)
  rng.shuffle(edit truths)
  for dish in truths { expect audience.suggest(edit referee, dish) }
  expect truths.all(dish => audience.menu().has(dish))
  referee.expect_ending(audience.menu(), audience.slow.accepted())

  // And with every step taken back, no dish is my word or my fib.
  while audience.undo(edit referee) {}
  referee.expect_ending(audience.menu(), accepted: [])
}

test "whatever is played, each page keeps the rules" (
  steps: Steps,
  questions: Questions,
  seed: u8,
) {
  play(steps, questions, seed)
}

// Generated lists are mostly short, so these weeks have up to six meals a day.
fn busy_week(edit rng: random.Rng) -> List<Step> {
  var steps = List<Step>()
  for _ in Day.all {
    for _ in 0..rng.below(7) {
      dish = Food.all[rng.below(Food.all.size)]
      steps.push(:eat(dish, rng.bytes(Size(rng.below(3))), Count(1 + rng.below(3))))
    }

    steps.push(:sleep)
  }

  steps
}

fn long_visit(edit rng: random.Rng) -> List<Question> {
  var questions = List<Question>()
  for _ in 0..rng.below(10) {
    for pick in rng.bytes(Size(rng.below(4))) { questions.push(:challenge(pick, rng.chance(0.5))) }
    for pick in rng.bytes(Size(rng.below(3))) { questions.push(:suggest_likely(pick)) }
    while rng.chance(0.3) { questions.push(:undo) }
    questions.push(:dig(if rng.chance(0.7) { none } else { rng.choice(Day.all) }))
  }

  questions
}

test "each page of a busy week and a long visit keeps the rules" (seed: u16) {
  var rng = random.new(seed)
  steps = busy_week(edit rng)
  play(steps, long_visit(edit rng), seed)
}

test "after a meal of any food in any place, each home that she names is argued fairly" {
  place = each(Place.all)
  for dish in Food.all.filter(food => place.offers(food)) {
    var referee = Referee(1), audience = Audience {}
    rows = live(edit referee, [:go(place), :eat(dish, [], 1)])
    day = referee.expect_find(rows)
    audience.see_find(referee, day, rows)
    for _ in Place.all {
      home = copy audience.standing.first_where(heard => heard.point is :lived(_)) else break
      audience.challenge(edit referee, home, in_words: true)
    }
  }
}
