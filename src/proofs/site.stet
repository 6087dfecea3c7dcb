// Why the truth can always win: each dish that was really eaten left a scrap of its own. And, at
// the end, that UNDO leaves nothing of a step.
part of site

spec fn has_seen(shown: Evidence, dug: [Dropping]) -> Bool {
  shown.fossils.size == dug.size and every at, dropping in dug {
    is_fossil_of(shown.fossils[at], dropping) and could_happen(dropping.meals)
  }
}

spec fn is_truly_own(scrap: Scrap, dropping: Dropping, dish: Food) -> Bool {
  scrap.meal < dropping.meals.size
    and dropping.meals[scrap.meal].mouthful.dish == dish
    and (dish.remnant is none or scrap.source == dish)
}

// The true reading of the first scrap that's really the dish's own.
spec fn truth_about(dish: Food, dug: [Dropping]) -> Reading? {
  fossil = try dug.find_where(
    dropping => dropping.scraps.any(scrap => is_truly_own(scrap, dropping, dish))
  )
  scrap = try dug[fossil].scraps.find_where(one => is_truly_own(one, dug[fossil], dish))
  true_reading(dug[fossil], Label { fossil: try Size.of(fossil), scrap })
}

proof fn truth_is_own(dish: Food, dug: [Dropping], shown: Evidence) {
  require has_seen(shown, dug), dug.size <= max_list_size
  claim if left_scraps(dish, dug) { truth_about(dish, dug) is not none }
  claim if truth_about(dish, dug) is some(truth) {
    is_sound(truth, shown.fossils)
      and is_own(truth, dish)
      and is_truly_own(
        dug[truth.label.fossil].scraps[truth.label.scrap],
        dug[truth.label.fossil],
        dish,
      )
  }

  prove every dropping in dug {
    every scrap in dropping.scraps {
      if dropping.meals[scrap.meal].mouthful.dish == dish {
        any own in dropping.scraps { is_truly_own(own, dropping, dish) }
      }
    }
  } by {
    prove digestion.contains(dropping.meals[scrap.meal], dish)
  }

  if truth_about(dish, dug) is some(truth) {
    truth_is_a_reading(shown.fossils, dug[truth.label.fossil], truth.label)
  }
}

// One reading for each of the dishes, however often it's named.
spec fn truths_about(dishes: [Food], dug: [Dropping]) -> [Reading] {
  last = dishes.last() else return []
  earlier = dishes[..dishes.size - 1]
  if not earlier.has(last) and truth_about(last, dug) is some(truth) {
    truths_about(earlier, dug) + [truth]
  } else {
    truths_about(earlier, dug)
  }
}

// Different dishes were different meals, so they can't have left the same scrap.
proof fn each_has_its_own(dishes: [Food], dug: [Dropping], shown: Evidence) {
  require has_seen(shown, dug),
    dug.size <= max_list_size,
    every dish in dishes { left_scraps(dish, dug) }
  claim suggestions.gives_each_a_scrap(truths_about(dishes, dug), dishes)
  claim truths_about(dishes, dug).size <= dishes.size
  claim every truth in truths_about(dishes, dug) {
    is_sound(truth, shown.fossils)
      and dishes.has(truth.story.dish)
      and is_truly_own(
        dug[truth.label.fossil].scraps[truth.label.scrap],
        dug[truth.label.fossil],
        truth.story.dish,
      )
  }

  if dishes.last() is some(last) {
    each_has_its_own(dishes[..dishes.size - 1], dug, shown)
    truth_is_own(last, dug, shown)
  }
}

proof fn truths_fit(told: [Hint], dug: [Dropping], shown: Evidence) {
  require has_seen(shown, dug),
    dug.size <= max_list_size,
    told.size <= max_list_size,
    are_truths(told, dug)
  claim hints.fit(told, shown)

  each_has_its_own(hints.dishes_in(told), dug, shown)
}

proof fn truths_are_heeded(memory: [Hint], count: Int, dug: [Dropping], shown: Evidence) {
  require has_seen(shown, dug), dug.size <= max_list_size
  require 0 <= count <= memory.size <= max_list_size, are_truths(memory[..count], dug)
  claim every hint in memory[..count] { hints.in_force(memory, shown).has(hint) }

  prove every size in 1..=count { hints.fit(memory[..size], shown) } by {
    truths_fit(memory[..size], dug, shown)
  }

  hints.newest_are_in_force(memory, count, shown)
}

// A step that's taken back at once leaves everything as it was. Only the prover calls this.
pub fn undo_restores(site: Site, said: Hint) -> ProofOnly<Bool> {
  claim result

  var after = copy site
  is_step = match said {
    :doubt(point) => after.challenge(point) is :gives_way
    :suggestion(dish) => after.suggest(dish)
  }

  if is_step { _ = after.undo() }
  proof_only(identical(after, site))
}
