// Gives each of several dishes a scrap of its own. A dish's wants are the tags that would do for
// it.
import ./evidence { Label }

// Each dish has picked a tag that it wants, and no two have picked the same.
pub spec fn satisfies(picks: [Label], wants: [List<Label>]) -> Bool {
  picks.size == wants.size
    and (every at, pick in picks { wants[at].has(pick) })
    and picks.all_distinct(pick => pick)
}

// Those that hold a tag each hold a different one, which they want.
spec fn is_orderly(held: [Label?], wants: [List<Label>]) -> Bool {
  held.size <= wants.size and every dish, holding in held {
    if holding is some(tag) {
      wants[dish].has(tag) and every other, theirs in held {
        if other != dish { theirs != holding }
      }
    }
  }
}

// Each of the tags is held by a dish that has been asked to move.
spec fn are_taken(tags: [Label], held: [Label?], asked: Set<Size>) -> Bool {
  every tag in tags { held.find(tag) is some(holder) and asked.has(holder) }
}

// Finds the dish a tag that it doesn't hold yet, if need be by asking that tag's holder to move in
// turn. Nobody is asked twice, which keeps the search short.
fn move_on(
  dish: Size,
  wants: [List<Label>],
  edit held: List<Label?>,
  edit asked: Set<Size>,
) -> Bool {
  proved require dish < held.size and not asked.has(dish) and is_orderly(held, wants)
  claim held.size == (old held).size and is_orderly(held, wants)
  claim asked.has(dish) and every other: Size {
    if (old asked).has(other) { asked.has(other) }
  }

  claim every other in 0..held.size {
    if (old asked).has(other) { held[other] == (old held)[other] }
  }

  claim if result { held[dish] is not none and held[dish] != (old held)[dish] }
  claim if result and (old held)[dish] is some(tag) { not held.has(tag) }
  claim if not result { held == old held }
  claim if not result {
    every other: Size {
      if asked.has(other) and not (old asked).has(other) {
        other < held.size and are_taken(wants[other], held, asked)
      }
    }
  }

  asked.add(dish)
  for at, tag in wants[dish] {
    invariant held == old held and are_taken(wants[dish][..at], held, asked)
    invariant asked.has(dish) and every other: Size {
      if (old asked).has(other) { asked.has(other) }
    }

    invariant every other: Size {
      if asked.has(other) and not (old asked).has(other) and other != dish {
        other < held.size and are_taken(wants[other], held, asked)
      }
    }

    if held.find(tag) is some(holder) {
      if asked.has(holder) or not move_on(holder, wants, edit held, edit asked) { continue }
    }

    held[dish] = tag
    return true
  }

  false
}

// The dishes that were asked want only tags that they already hold, and one of them holds none. So
// there are more of them than there are tags.
proof fn too_few_tags(
  picks: [Label],
  wants: [List<Label>],
  held: [Label?],
  asked: Set<Size>,
  last: Size,
) {
  require held.size <= wants.size, last < held.size, asked.has(last), held[last] is none
  require every dish: Size {
    if asked.has(dish) { dish < held.size and are_taken(wants[dish], held, asked) }
  }

  claim not satisfies(picks, wants)

  if satisfies(picks, wants) {
    spec crowd = asked.keys()
    spec holders = crowd.filter(dish => dish != last)
    prove holders.size < crowd.size
    prove every dish in crowd {
      held.find(picks[dish]) is some(holder) and holders.has(holder)
    }

    pigeonhole(crowd.map(dish => picks[dish]), pick => some(pick), holders.map(dish => held[dish]))
  }
}

// Returns a different tag for each dish, if there are enough to go around.
pub fn share_out(wants: [List<Label>]) -> List<Label>? {
  claim if result is some(picks) { satisfies(picks, wants) }
  claim if result is none {
    every picks: List<Label> { not satisfies(picks, wants) }
  }

  var held = List<Label?>()
  for dish in 0..wants.size {
    invariant held.size == dish and is_orderly(held, wants)

    var asked = Set<Size>()
    held.push(none)
    if not move_on(dish, wants, edit held, edit asked) {
      prove every picks: List<Label> { not satisfies(picks, wants) } by {
        too_few_tags(picks, wants, held, asked, dish)
      }

      return none
    }
  }

  held.map(tag => tag else panic("a dish that has a tag only ever swaps it for another"))
}
