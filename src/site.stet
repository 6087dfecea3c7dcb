// The dig site, which stands between the real week and the professor. It hands her each dropping's
// fossil as that's dug up, and keeps the meals to itself.
import random
import ./claims { Point }
import ./digestion { Day, Dropping, Fossil, Meal }
import ./evidence { Label }
import ./professor { Answer, Professor }
import ./world { Food }

spec fn is_fossil_of(fossil: Fossil, dropping: Dropping) -> Bool {
  fossil.remnants.size == dropping.scraps.size
    and every at, scrap in dropping.scraps { fossil.remnants[at] == scrap.remnant }
}

pub type Site {
  pub readonly buried: List<Dropping>,
  pub readonly dug: List<Dropping>,
  pub readonly professor: Professor,
}
  // The professor has seen the droppings that were dug up, and nothing else.
  claim @professor.evidence.fossils.size == @dug.size
  claim every at, dropping in @dug { is_fossil_of(@professor.evidence.fossils[at], dropping) }

// The droppings lie in a random order, but the top one has a scrap in it if any of them does.
pub fn Site.new(droppings: [Dropping], edit rng: random.Rng) -> Site {
  claim result.dug.is_empty() and is_permutation(result.buried, droppings)

  var buried = droppings.list()
  rng.shuffle(edit buried)
  if buried.find_where(dropping => not dropping.scraps.is_empty()) is some(at) {
    buried.swap(0, at)
  }

  Site { buried, dug: [], professor: Professor() }
}

// Digs up that day's dropping, or else the top one. Returns false if there's no such dropping.
pub fn Site.dig(edit self, day: Day?) -> Bool {
  claim is_permutation(@dug + @buried, old @dug + old @buried)
  claim @dug.starts_with(old @dug) and @dug.size == old @dug.size + if result { 1 } else { 0 }

  at = @buried.find_where(dropping => day is none or day == dropping.day) else return false
  dropping = @buried.remove(at)
  @professor.examine(dropping.fossil())
  @dug.push(dropping)
  true
}

pub fn Site.challenge(edit self, point: Point) -> Answer {
  claim identical(@dug, old @dug) and identical(@buried, old @buried)

  @professor.challenge(point)
}

// Where a scrap really came from. `source` is the food that it was part of.
pub data Origin { day: Day, meal: Meal, source: Food }

pub fn Site.origin(self, label: Label) -> Origin? {
  spec fossils = @professor.evidence.fossils

  // Every scrap that the professor has seen has an origin, in a meal that held just such a scrap.
  claim (result is not none)
    == (label.fossil < fossils.size and label.scrap < fossils[label.fossil].remnants.size)
  claim if result is some(origin) {
    origin.day == @dug[label.fossil].day
      and @dug[label.fossil].meals.has(origin.meal)
      and digestion.contains(origin.meal, origin.source)
      and origin.source.remnant == fossils[label.fossil].remnants[label.scrap]
  }

  dropping = try @dug.get(label.fossil)
  scrap = try dropping.scraps.get(label.scrap)
  Origin { day: dropping.day, meal: dropping.meals[scrap.meal], source: scrap.source }
}
