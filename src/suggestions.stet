// A suggested dish needs a scrap of its own, which no other suggested dish has.
import ./digestion { Fossil }
import ./evidence { Clue, Label, Reading }
import ./matching
import ./world { Food }

// The scrap is read as the dish's hard part or, for a soft dish, as something from its belly.
pub spec fn is_own(reading: Reading, dish: Food) -> Bool {
  reading.story.dish == dish and if dish.remnant is not none { reading.story.swallowed.size == 0 }
}

// No tag is read twice, so each dish's scrap is a different one.
pub spec fn gives_each_a_scrap(readings: [Reading], dishes: [Food]) -> Bool {
  readings.all_distinct(reading => reading.label) and every dish in dishes {
    any reading in readings { is_own(reading, dish) }
  }
}

fn is_own_scrap(reading: Reading, dish: Food) -> Bool {
  claim result == is_own(reading, dish)

  reading.story.dish == dish and (dish.remnant is none or reading.story.swallowed.is_empty())
}

fn own_readings(dish: Food, clues: [Clue]) -> List<Reading> {
  clues.flat_map(clue => clue.filter(reading => is_own_scrap(reading, dish)))
}

// The tags, in order, of all the scraps that are like one that's read here.
fn tags_like(readings: [Reading], fossils: [Fossil]) -> List<Label> {
  var tags = List<Label>()
  for at, fossil in fossils {
    kinds = readings.filter(reading => reading.label.fossil == at).map(reading => reading.remnant)
    if kinds.is_empty() { continue }
    for scrap, remnant in fossil.remnants {
      if kinds.has(remnant) { tags.push(Label { fossil: at, scrap }) }
    }
  }

  tags
}

fn wants_of(dishes: [Food], clues: [Clue], fossils: [Fossil]) -> List<List<Label>> {
  dishes.map(dish => tags_like(own_readings(dish, clues), fossils))
}

// Whether the clues let each dish have a scrap of its own.
pub fn have_room(dishes: [Food], clues: [Clue], fossils: [Fossil]) -> Bool {
  matching.share_out(wants_of(dishes, clues, fossils)) is not none
}

// Holds one dish to these tags, unless that would leave some dish with none.
fn reserve(edit wants: List<List<Label>>, dish: Size, take tags: List<Label>) -> Bool {
  before = replace(edit wants[dish], tags)
  is_possible = matching.share_out(wants) is not none
  if not is_possible { wants[dish] = before }
  is_possible
}

// A dish keeps a scrap that the usual readings give it. Each of the others, in turn, then takes the
// last tag that can be spared.
fn choose_tags(usual: [Reading], dishes: [Food], clues: [Clue], fossils: [Fossil]) -> List<Label> {
  var wants = wants_of(dishes, clues, fossils), waiting = List<Size>()
  for at, dish in dishes {
    given = tags_like(usual.filter(reading => is_own_scrap(reading, dish)), fossils)
    if not reserve(edit wants, at, given) { waiting.push(at) }
  }

  for at in waiting {
    for tag in wants[at].reversed() {
      if reserve(edit wants, at, [tag]) { break }
    }
  }

  matching.share_out(wants) else panic("she heeds only dishes that have room")
}

// The simplest story in which this scrap is the dish's own.
fn read_as_own(label: Label, dish: Food, clues: [Clue], fossils: [Fossil]) -> Reading {
  remnant = fossils[label.fossil].remnants[label.scrap]
  like = own_readings(dish, clues)
      .first_where(reading => reading.label.fossil == label.fossil and reading.remnant == remnant)
    else panic("a dish only gets a tag that it wants")

  Reading { ..like, label }
}

fn is_same_find(one: Reading, other: Reading) -> Bool {
  one.label.fossil == other.label.fossil and one.story == other.story
}

// Changes the usual reading of each clue just enough to give each dish a scrap of its own, and
// returns a reading for each find. The newest suggestion comes first in `dishes`.
pub fn reread(usual: [Reading], dishes: [Food], clues: [Clue], fossils: [Fossil]) -> List<Reading> {
  tags = choose_tags(usual, dishes, clues, fossils)
  owned = List.filled_by(dishes.size, at => read_as_own(tags[at], dishes[at], clues, fossils))
  firsts = usual.map(reading => owned.first_where(own => own.label == reading.label) else reading)
  split_off = owned.filter(own => not firsts.any(first => is_same_find(first, own)))
  (firsts + split_off).sorted_by(reading => (reading.label.fossil, reading.label.scrap))
}
