// The fossils that the professor has been shown, and every way in which she could read each scrap.
import ./digestion { Fossil }
import ./world { Food, Mouthful, Place, Remnant, follows_web, food_web }

// Which scrap: a fossil's position in the order shown, and the scrap's position in that fossil.
pub data Label { fossil: Size, scrap: Size }

// A guess that the scrap was left by the innermost food of `story`, which was eaten at `place`.
pub data Reading { label: Label, remnant: Remnant, story: Mouthful, place: Place }

// Every reading of one kind of scrap in one fossil, with the simplest story first. Each story
// comes once for each place where its dish is found, in the order that she tries them.
pub type Clue = List<Reading> where it.size > 0

spec fn left_its_mark(food: Food, fossil: Fossil) -> Bool {
  if food.remnant is some(remnant) { fossil.remnants.has(remnant) } else { true }
}

// The reading names a scrap that was shown. Its story could happen in its place, would leave that
// scrap, and would leave nothing that's missing from the same fossil: there's no fish without fish
// scales.
pub spec fn is_sound(reading: Reading, fossils: [Fossil]) -> Bool {
  reading.label.fossil < fossils.size and fits(reading, fossils[reading.label.fossil])
}

spec fn fits(reading: Reading, fossil: Fossil) -> Bool {
  reading.label.scrap < fossil.remnants.size
    and fossil.remnants[reading.label.scrap] == reading.remnant
    and follows_web(reading.story.dish, reading.story.swallowed)
    and reading.place.offers(reading.story.dish)
    and reading.story.innermost().remnant == reading.remnant
    and left_its_mark(reading.story.dish, fossil)
    and every food in reading.story.swallowed { left_its_mark(food, fossil) }
}

// The clue leaves out no story, and no place, that fits its scrap.
spec fn is_complete(clue: Clue, fossil: Fossil) -> Bool {
  every reading in clue {
    every other: Reading {
      if other.label == reading.label and fits(other, fossil) { clue.has(other) }
    }
  }
}

pub spec fn is_about(reading: Reading, fossil: Int, remnant: Remnant) -> Bool {
  reading.label.fossil == fossil and reading.remnant == remnant
}

pub spec fn has_clue(clues: [Clue], fossil: Int, remnant: Remnant) -> Bool {
  any clue in clues {
    every reading in clue { is_about(reading, fossil, remnant) }
  }
}

// The tag is that of the scrap that's read, or of a like scrap in the same fossil.
pub spec fn is_like(label: Label, reading: Reading, fossils: [Fossil]) -> Bool {
  label.fossil == reading.label.fossil
    and label.fossil < fossils.size
    and label.scrap < fossils[label.fossil].remnants.size
    and fossils[label.fossil].remnants[label.scrap] == reading.remnant
}

// Some clue has this reading, but perhaps with a like scrap's tag.
pub spec fn is_among(reading: Reading, clues: [Clue], fossils: [Fossil]) -> Bool {
  any clue in clues {
    any like in clue {
      is_like(reading.label, like, fossils)
        and (like.remnant, like.story, like.place)
          == (reading.remnant, reading.story, reading.place)
    }
  }
}

// Each clue is about one scrap, and no other clue is about a like one.
pub spec fn are_separate(clues: [Clue], fossils: [Fossil]) -> Bool {
  (every clue in clues {
    every reading in clue {
      reading.label == clue[0].label and is_like(reading.label, reading, fossils)
    }
  }) and clues.all_distinct(clue => (clue[0].label.fossil, clue[0].remnant))
}

fn could_be_in(food: Food, fossil: Fossil) -> Bool {
  claim result == left_its_mark(food, fossil)

  remnant = food.remnant else return true
  fossil.remnants.has(remnant)
}

fn in_every_place(stories: [Mouthful], label: Label, remnant: Remnant) -> List<Reading> {
  claim every reading: Reading {
    result.has(reading)
      == (reading.label == label
        and reading.remnant == remnant
        and stories.has(reading.story)
        and reading.place.offers(reading.story.dish))
  }

  stories.flat_map(story => {
    world.haunts(story.dish).map(place => Reading { label, remnant, story, place })
  })
}

fn clue_for(fossil: Fossil, label: Label) -> Clue {
  require label.scrap < fossil.remnants.size
  claim every reading in result { reading.label == label and fits(reading, fossil) }
  claim is_complete(result, fossil)

  remnant = fossil.remnants[label.scrap]
  stories = food_web.mouthfuls.filter(story => {
    story.innermost().remnant == remnant
      and could_be_in(story.dish, fossil)
      and story.swallowed.all(food => could_be_in(food, fossil))
  })

  Clue.of(in_every_place(stories, label, remnant))
    else panic("every remnant belongs to some food, which could have been eaten by itself")
}

pub type Evidence { pub readonly fossils: List<Fossil> = [], pub readonly clues: List<Clue> = [] }
  claim every clue in @clues {
    every reading in clue { is_sound(reading, @fossils) }
  }

  claim are_separate(@clues, @fossils)

  // No scrap is overlooked, and nor is any way to read one.
  claim every clue in @clues { is_complete(clue, @fossils[clue[0].label.fossil]) }
  claim every at, fossil in @fossils {
    every remnant in fossil.remnants { has_clue(@clues, at, remnant) }
  }

pub fn Evidence.new() -> Evidence {
  claim result.fossils.is_empty()

  Evidence {}
}

fn clues_in(fossil: Fossil, at: Size) -> List<Clue> {
  claim every clue in result {
    every reading in clue {
      reading.label == clue[0].label and reading.label.fossil == at and fits(reading, fossil)
    }
  }

  claim result.all_distinct(clue => clue[0].remnant)
  claim every clue in result { is_complete(clue, fossil) }
  claim every remnant in fossil.remnants { has_clue(result, at, remnant) }

  var clues = List<Clue>(), seen = Set<Remnant>()
  for scrap, remnant in fossil.remnants {
    invariant every earlier in fossil.remnants[..scrap] { seen.has(earlier) }
    invariant every clue in clues { seen.has(clue[0].remnant) }
    invariant every kind: Remnant {
      if seen.has(kind) { has_clue(clues, at, kind) }
    }

    if seen.has(remnant) { continue }
    seen.add(remnant)
    clues.push(clue_for(fossil, Label { fossil: at, scrap }))
  }

  clues
}

pub fn Evidence.add(edit self, fossil: Fossil) {
  claim @fossils == old @fossils + [fossil]

  @clues.append(clues_in(fossil, @fossils.size))
  @fossils.push(fossil)
}
