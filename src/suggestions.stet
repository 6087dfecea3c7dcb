// A suggested dish needs a scrap of its own, which no other suggested dish has.
part proofs/suggestions

import ./digestion { Fossil }
import ./evidence { Clue, Label, Reading, is_among, is_like }
import ./matching
import ./proofs/sizes { max_list_size }
import ./world { Food }

// The scrap is read as the dish's hard part or, for a soft dish, as something from its belly.
pub spec fn is_own(reading: Reading, dish: Food) -> Bool {
  reading.story.dish == dish and if dish.remnant is not none { reading.story.swallowed.size == 0 }
}

// No tag is read twice, so each dish's scrap is a different one.
pub spec fn gives_each_a_scrap(readings: [Reading], dishes: [Food]) -> Bool {
  readings.all_distinct(reading => reading.label) and every dish in dishes {
    any reading in readings { is_own(reading, dish) }
  }
}

fn is_own_scrap(reading: Reading, dish: Food) -> Bool {
  claim result == is_own(reading, dish)

  reading.story.dish == dish and (dish.remnant is none or reading.story.swallowed.is_empty())
}

fn own_readings(dish: Food, clues: [Clue]) -> List<Reading> {
  claim every reading: Reading {
    result.has(reading) == (is_own(reading, dish) and any clue in clues { clue.has(reading) })
  }

  clues.flat_map(clue => clue.filter(reading => is_own_scrap(reading, dish)))
}

// The tags, in order, of all the scraps that are like one that's read here.
fn tags_like(readings: [Reading], fossils: [Fossil]) -> List<Label> {
  claim every label: Label {
    result.has(label) == any reading in readings { is_like(label, reading, fossils) }
  }

  var tags = List<Label>()
  for at, fossil in fossils {
    kinds = readings.filter(reading => reading.label.fossil == at).map(reading => reading.remnant)
    if kinds.is_empty() { continue }
    spec earlier = tags
    for scrap, remnant in fossil.remnants {
      invariant every label: Label {
        tags.has(label)
          == (earlier.has(label)
            or label.fossil == at
              and label.scrap < scrap
              and kinds.has(fossil.remnants[label.scrap]))
      }

      if kinds.has(remnant) { tags.push(Label { fossil: at, scrap }) }
    }
  }

  tags
}

// Each dish wants just the tags that a clue lets it read as its own.
spec fn are_wants(wants: [List<Label>], dishes: [Food], clues: [Clue], fossils: [Fossil]) -> Bool {
  wants.size == dishes.size and every at, dish in dishes {
    every label: Label {
      wants[at].has(label) == any clue in clues {
        any like in clue { is_own(like, dish) and is_like(label, like, fossils) }
      }
    }
  }
}

fn wants_of(dishes: [Food], clues: [Clue], fossils: [Fossil]) -> List<List<Label>> {
  claim are_wants(result, dishes, clues, fossils)

  dishes.map(dish => tags_like(own_readings(dish, clues), fossils))
}

// The readings give each dish a scrap of its own, in ways that the clues allow.
pub spec fn make_room(
  readings: [Reading],
  dishes: [Food],
  clues: [Clue],
  fossils: [Fossil],
) -> Bool {
  gives_each_a_scrap(readings, dishes)
    and every reading in readings { is_among(reading, clues, fossils) }
}

// Whether the clues let each dish have a scrap of its own.
pub fn have_room(dishes: [Food], clues: [Clue], fossils: [Fossil]) -> Bool {
  proved require dishes.all_distinct(dish => dish)
  claim result == any readings: List<Reading> { make_room(readings, dishes, clues, fossils) }

  wants = wants_of(dishes, clues, fossils)
  if matching.share_out(wants) is some(picks) {
    proof picks_are_readings(picks, wants, dishes, clues, fossils)
    return true
  }

  prove every readings: List<Reading> { not make_room(readings, dishes, clues, fossils) } by {
    if make_room(readings, dishes, clues, fossils) {
      readings_are_picks(readings, wants, dishes, clues, fossils)
    }
  }

  false
}

// Holds one dish to these tags, unless that would leave some dish with none.
fn reserve(edit wants: List<List<Label>>, dish: Size, take tags: List<Label>) -> Bool {
  claim wants.size == (old wants).size

  before = replace(edit wants[dish], tags)
  is_possible = matching.share_out(wants) is not none
  if not is_possible { wants[dish] = before }
  is_possible
}

// A dish keeps a scrap that the usual readings give it. Each of the others, in turn, then takes the
// last tag that can be spared.
fn choose_tags(usual: [Reading], dishes: [Food], clues: [Clue], fossils: [Fossil]) -> List<Label> {
  claim result.size == dishes.size and result.all_distinct(tag => tag)

  var wants = wants_of(dishes, clues, fossils), waiting = List<Size>()
  for at, dish in dishes {
    given = tags_like(usual.filter(reading => is_own_scrap(reading, dish)), fossils)
    if not reserve(edit wants, at, given) { waiting.push(at) }
  }

  for at in waiting {
    for tag in wants[at].reversed() {
      if reserve(edit wants, at, [tag]) { break }
    }
  }

  matching.share_out(wants) else panic("she heeds only dishes that have room")
}

// The simplest story in which this scrap is the dish's own.
fn read_as_own(label: Label, dish: Food, clues: [Clue], fossils: [Fossil]) -> Reading {
  claim result.label == label and is_own(result, dish) and is_among(result, clues, fossils)

  remnant = fossils[label.fossil].remnants[label.scrap]
  like = own_readings(dish, clues)
      .first_where(reading => reading.label.fossil == label.fossil and reading.remnant == remnant)
    else panic("a dish only gets a tag that it wants")

  Reading { ..like, label }
}

fn is_same_find(one: Reading, other: Reading) -> Bool {
  one.label.fossil == other.label.fossil and one.story == other.story
}

// Changes the usual reading of each clue just enough to give each dish a scrap of its own, and
// returns a reading for each find. The newest suggestion comes first in `dishes`.
pub fn reread(usual: [Reading], dishes: [Food], clues: [Clue], fossils: [Fossil]) -> List<Reading> {
  proved require usual.all_distinct(reading => reading.label)
  claim gives_each_a_scrap(result, dishes)
  claim every reading in result {
    usual.has(reading) or dishes.has(reading.story.dish) and is_among(reading, clues, fossils)
  }

  claim every before in usual {
    any reading in result { reading.label == before.label }
  }

  tags = choose_tags(usual, dishes, clues, fossils)
  owned = List.filled_by(dishes.size, at => read_as_own(tags[at], dishes[at], clues, fossils))
  firsts = usual.map(reading => owned.first_where(own => own.label == reading.label) else reading)
  split_off = owned.filter(own => not firsts.any(first => is_same_find(first, own)))

  // A dish that takes a clue's first tag replaces its usual reading, so no tag is read twice.
  prove (firsts + split_off).all_distinct(reading => reading.label)
  (firsts + split_off).sorted_by(reading => (reading.label.fossil, reading.label.scrap))
}
