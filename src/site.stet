// The dig site, which stands between the real week and the professor. It hands her each dropping's
// fossil as that's dug up, and keeps the meals to itself.
part proofs/site

import random
import ./claims { Point }
import ./digestion { Day, Dropping, Fossil, Meal, Scrap, could_happen }
import ./doubts
import ./evidence { Evidence, Label, Reading, is_sound }
import ./hints { Hint }
import ./professor { Answer, Professor }
import ./proofs/sizes { max_list_size }
import ./suggestions { is_own }
import ./world { Food, Mouthful }

spec fn is_fossil_of(fossil: Fossil, dropping: Dropping) -> Bool {
  fossil.remnants.size == dropping.scraps.size
    and every at, scrap in dropping.scraps { fossil.remnants[at] == scrap.remnant }
}

// The player really ate this dish in this place, with at least this much inside it.
spec fn was_eaten(reading: Reading, dropping: Dropping) -> Bool {
  any meal in dropping.meals {
    meal.mouthful.dish == reading.story.dish
      and meal.place == reading.place
      and meal.mouthful.swallowed.starts_with(reading.story.swallowed)
  }
}

// A meal, down to the food that left the scrap.
spec fn true_story(meal: Meal, source: Food) -> Mouthful {
  (dish, swallowed) = (meal.mouthful.dish, meal.mouthful.swallowed)
  depth = if source == dish { 0 } else { (swallowed.find(source) else -1) + 1 }
  Mouthful { dish, swallowed: swallowed[..depth] }
}

spec fn true_reading(dropping: Dropping, label: Label) -> Reading {
  require label.scrap < dropping.scraps.size

  scrap = dropping.scraps[label.scrap]
  meal = dropping.meals[scrap.meal]
  Reading {
    label,
    remnant: scrap.remnant,
    story: true_story(meal, scrap.source),
    place: meal.place,
  }
}

// What really happened is always one of the ways in which she could read a scrap.
proof fn truth_is_a_reading(fossils: [Fossil], dropping: Dropping, label: Label) {
  require label.fossil < fossils.size, is_fossil_of(fossils[label.fossil], dropping)
  require label.scrap < dropping.scraps.size, could_happen(dropping.meals)
  claim is_sound(true_reading(dropping, label), fossils)
  claim was_eaten(true_reading(dropping, label), dropping)

  spec scrap = dropping.scraps[label.scrap]
  spec meal = dropping.meals[scrap.meal]
  spec story = true_story(meal, scrap.source)
  prove story.innermost() == scrap.source
  prove every food: Food {
    if digestion.contains(meal, food) and food.remnant is some(remnant) {
      fossils[label.fossil].remnants.has(remnant)
    }
  }

  prove is_sound(Reading { label, remnant: scrap.remnant, story, place: meal.place }, fossils)
}

// A meal of this dish really left a scrap in one of the droppings.
spec fn left_scraps(dish: Food, dug: [Dropping]) -> Bool {
  any dropping in dug {
    any scrap in dropping.scraps { dropping.meals[scrap.meal].mouthful.dish == dish }
  }
}

spec fn are_truths(told: [Hint], dug: [Dropping]) -> Bool {
  every hint in told { hint is :suggestion(dish) and left_scraps(dish, dug) }
}

// A challenge that she gave way to or a dish that she accepted, and her mind just before that.
pub data Step { said: Hint, before: Professor }

spec fn was_said(hint: Hint, steps: [Step]) -> Bool {
  any step in steps { step.said == hint }
}

// She remembers what was said in these steps, and nothing else.
spec fn remembers_just(steps: [Step], mind: Professor) -> Bool {
  (every hint: Hint {
    mind.memory.has(hint) == (was_said(hint, steps) and hint is not :doubt(:named_for(_)))
  })
    and every dish: Food {
      mind.denied_favorites.has(dish) == was_said(:doubt(:named_for(dish)), steps)
    }
}

// `after` is `before` with one more step, which holds the mind that she had then.
spec fn adds_step(said: Hint, before: Site, after: Site) -> Bool {
  after.steps.size == before.steps.size + 1
    and identical(after.steps[..before.steps.size], before.steps[..])
    and after.steps[before.steps.size].said == said
    and identical(after.steps[before.steps.size].before, before.professor)
}

pub type Site {
  pub readonly buried: List<Dropping>,
  pub readonly dug: List<Dropping>,
  pub readonly professor: Professor,
  pub readonly steps: List<Step> = [],  // The newest comes last.
}
  // The professor has seen the droppings that were dug up, and nothing else.
  claim @professor.evidence.fossils.size == @dug.size
  claim every at, dropping in @dug { is_fossil_of(@professor.evidence.fossils[at], dropping) }
  claim every dropping in @dug + @buried { could_happen(dropping.meals) }

  // She remembers just the steps that I haven't taken back.
  claim remembers_just(@steps, @professor)

  // Each mind that she can go back to has seen only earlier fossils, and remembers the earlier
  // steps.
  claim every step in @steps {
    @professor.evidence.fossils.starts_with(step.before.evidence.fossils)
  }
  claim every at, step in @steps { remembers_just(@steps[..at], step.before) }

// The droppings lie in a random order, but the top one has a scrap in it if any of them does.
pub fn Site.new(droppings: [Dropping], edit rng: random.Rng) -> Site {
  proved require every dropping in droppings { could_happen(dropping.meals) }
  claim result.steps.is_empty()
  claim result.dug.is_empty() and is_permutation(result.buried, droppings)

  var buried = droppings.list()
  rng.shuffle(edit buried)
  if buried.find_where(dropping => not dropping.scraps.is_empty()) is some(at) {
    buried.swap(0, at)
  }

  Site { buried, dug: [], professor: Professor() }
}

// Digs up that day's dropping, or else the top one. Returns false if there's no such dropping.
pub fn Site.dig(edit self, day: Day?) -> Bool {
  claim is_permutation(@dug + @buried, old @dug + old @buried)
  claim @dug.starts_with(old @dug) and @dug.size == old @dug.size + if result { 1 } else { 0 }
  claim result == (old @buried).any(dropping => day is none or day == dropping.day)
  claim if result and day is some(wanted) { @dug.last()?.day == wanted }
  claim identical(@steps, old @steps)

  at = @buried.find_where(dropping => day is none or day == dropping.day) else return false
  dropping = @buried.remove(at)
  @professor.examine(dropping.fossil())
  @dug.push(dropping)
  true
}

pub fn Site.challenge(edit self, point: Point) -> Answer {
  claim identical(@dug, old @dug) and identical(@buried, old @buried)
  claim if result is :gives_way {
    adds_step(:doubt(point), old self, self)
  } else {
    identical(self, old self)
  }

  // She can't insist on something false: a meal that the player really ate leads to the point.
  claim if result is :stands_firm(clincher) {
    any truth: Reading {
      was_eaten(truth, @dug[clincher.label.fossil]) and point.follows_from(truth)
    }
  }

  // She never stands firm on a home unless the player really ate a meal there.
  claim if result is :stands_firm(clincher) and point is :lived(place) {
    any meal in @dug[clincher.label.fossil].meals { meal.place == place }
  }

  step = Step { said: :doubt(point), before: @professor }
  answer = @professor.challenge(point)
  if answer is :gives_way { @steps.push(step) }
  if answer is :stands_firm(clincher) {
    proof truth_is_a_reading(
      @professor.evidence.fossils,
      @dug[clincher.label.fossil],
      clincher.label,
    )
  }

  answer
}

// Returns whether she accepts the dish.
pub fn Site.suggest(edit self, dish: Food) -> Bool {
  claim identical(@dug, old @dug) and identical(@buried, old @buried)
  claim if result {
    adds_step(:suggestion(dish), old self, self)
  } else {
    identical(self, old self)
  }

  // The truth can always win. She accepts a dish whose meal really left a scrap on her table, and
  // it becomes her newest hint. Any run of such hints that's newest is all on her menu.
  claim if left_scraps(dish, @dug) { result }
  claim if result {
    @professor.memory
      == [Hint.suggestion(dish)] + (old @professor.memory).filter(hint => hint != :suggestion(dish))
  }

  claim every count in 0..=@professor.memory.size {
    if are_truths(@professor.memory[..count], @dug) {
      every hint in @professor.memory[..count] {
        hint is :suggestion(told) and @professor.theory.menu.has(told)
      }
    }
  }

  proof truth_is_own(dish, @dug, @professor.evidence)
  step = Step { said: :suggestion(dish), before: @professor }
  is_accepted = @professor.suggest(dish)
  if is_accepted { @steps.push(step) }
  prove every count in 0..=@professor.memory.size {
    if are_truths(@professor.memory[..count], @dug) {
      every hint in @professor.memory[..count] {
        hints.in_force(@professor.memory, @professor.evidence).has(hint)
      }
    }
  } by {
    truths_are_heeded(@professor.memory, count, @dug, @professor.evidence)
  }

  spec heeded = hints.in_force(@professor.memory, @professor.evidence)
  prove every told: Food {
    if heeded.has(:suggestion(told)) { @professor.theory.menu.has(told) }
  } by {
    prove hints.dishes_in(heeded).has(told)
  }

  is_accepted
}

// Takes back the last step, if there is one, and returns what was said in it.
pub fn Site.undo(edit self) -> Hint? {
  claim identical(@dug, old @dug) and identical(@buried, old @buried)
  claim if (old @steps).is_empty() { result is none and identical(self, old self) }

  // Her memory is as it was before the step. So is all of her mind, unless I've dug since.
  claim if (old @steps).last() is some(step) {
    result == step.said
      and identical(@steps[..], (old @steps)[..(old @steps).size - 1])
      and @professor.memory == step.before.memory
      and @professor.denied_favorites == step.before.denied_favorites
      and if step.before.evidence.fossils.size == @dug.size { identical(@professor, step.before) }
  }

  Step { said, before } = try @steps.pop()
  @professor = before

  // Her old menu may not explain what has been dug up since, so she's shown that again.
  for dropping in @dug[@professor.evidence.fossils.size..] { @professor.examine(dropping.fossil()) }
  said
}

// Where a scrap really came from. `source` is the food that it was part of.
pub data Origin { day: Day, meal: Meal, source: Food }

pub fn Site.origin(self, label: Label) -> Origin? {
  spec fossils = @professor.evidence.fossils

  // Every scrap that the professor has seen has an origin, in a meal that held just such a scrap.
  claim (result is not none)
    == (label.fossil < fossils.size and label.scrap < fossils[label.fossil].remnants.size)
  claim if result is some(origin) {
    origin.day == @dug[label.fossil].day
      and @dug[label.fossil].meals.has(origin.meal)
      and digestion.contains(origin.meal, origin.source)
      and origin.source.remnant == fossils[label.fossil].remnants[label.scrap]
  }

  dropping = try @dug.get(label.fossil)
  scrap = try dropping.scraps.get(label.scrap)
  Origin { day: dropping.day, meal: dropping.meals[scrap.meal], source: scrap.source }
}
