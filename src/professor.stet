// The professor's mind. Fossils are all that she's ever given, so she can't know the real week.
import ./claims { Claim, Point }
import ./digestion { Fossil }
import ./doubts { respects }
import ./evidence { Clue, Evidence, Label, Reading, is_about, is_sound }
import ./hints { Hint, dishes_in, doubts_in, in_force }
import ./suggestions { gives_each_a_scrap }
import ./theory { Theory, is_blamed }
import ./world { Food, Remnant }

// Each kind of scrap in each fossil can be blamed on a dish of the menu, by a story that leads to
// none of the doubted points.
pub spec fn accounts_for(menu: [Food], fossils: [Fossil], doubted: [Point]) -> Bool {
  every at, fossil in fossils {
    every remnant in fossil.remnants {
      any reading: Reading {
        is_about(reading, at, remnant)
          and is_sound(reading, fossils)
          and menu.has(reading.story.dish)
          and respects(reading, doubted)
      }
    }
  }
}

// The menu has the suggested dishes, and accounts for the fossils in spite of the doubts.
pub spec fn satisfies(menu: [Food], fossils: [Fossil], heeded: [Hint]) -> Bool {
  accounts_for(menu, fossils, doubts_in(heeded))
    and every dish in dishes_in(heeded) { menu.has(dish) }
}

pub type Professor {
  pub readonly evidence: Frozen<Evidence>,  // It's large, so the copies kept for UNDO share it.
  pub readonly theory: Theory,
  // The newest comes first, and wins if two of them conflict.
  pub readonly memory: List<Hint> = [],
  // These aren't doubts, so that they can't sway her menu.
  pub readonly denied_favorites: List<Food> = [],
}
  // A favorite that has been denied stays denied, short of going back to an earlier Professor.
  claim every method { @denied_favorites.starts_with(old @denied_favorites) }

  // Each of her readings is of a scrap that she has been shown, and blames a dish on her menu.
  claim every reading in @theory.readings {
    is_sound(reading, @evidence.fossils) and @theory.menu.has(reading.story.dish)
  }

  // Every dish on her menu has a scrap behind it.
  claim every dish in @theory.menu { is_blamed(dish, @theory.readings) }

  // She accounts for every scrap in every fossil so far.
  claim every at, fossil in @evidence.fossils {
    every remnant in fossil.remnants {
      any reading in @theory.readings { is_about(reading, at, remnant) }
    }
  }

  // She heeds the hints in force, and no shorter menu could do that and account for the scraps.
  claim every reading in @theory.readings {
    respects(reading, doubts_in(in_force(@memory, @evidence)))
  }
  claim gives_each_a_scrap(@theory.readings, dishes_in(in_force(@memory, @evidence)))
  claim every menu: List<Food> {
    if satisfies(menu, @evidence.fossils, in_force(@memory, @evidence)) {
      menu.size >= @theory.menu.size
    }
  }

pub fn Professor.new() -> Professor {
  claim result.evidence.fossils.is_empty()
  claim result.memory.is_empty() and result.denied_favorites.is_empty()

  Professor { evidence: Frozen.of(Evidence()), theory: Theory {} }
}

// The search only looks at the clues, but it misses no menu that accounts for the fossils.
proof fn is_among_clues(menu: [Food], shown: Evidence, open: [Clue], doubted: [Point]) {
  require doubts.narrows(open, shown.clues, doubted), accounts_for(menu, shown.fossils, doubted)
  claim theory.explains(menu, open)

  prove every at, clue in shown.clues {
    every reading: Reading {
      if is_about(reading, clue[0].label.fossil, clue[0].remnant)
          and is_sound(reading, shown.fossils)
          and respects(reading, doubted) {
        open[at].has(Reading { ..reading, label: clue[0].label })
      }
    }
  }
}

fn rethink(shown: Evidence, memory: [Hint], favored: [Food]) -> Theory {
  spec heeded = in_force(memory, shown)
  claim every reading in result.readings {
    is_sound(reading, shown.fossils)
      and result.menu.has(reading.story.dish)
      and respects(reading, doubts_in(heeded))
  }

  claim every at, fossil in shown.fossils {
    every remnant in fossil.remnants {
      any reading in result.readings { is_about(reading, at, remnant) }
    }
  }

  claim gives_each_a_scrap(result.readings, dishes_in(heeded))
  claim every dish in result.menu { is_blamed(dish, result.readings) }
  claim every menu: List<Food> {
    if satisfies(menu, shown.fossils, heeded) { menu.size >= result.menu.size }
  }

  open = hints.heed(memory, shown)
  prove every menu: List<Food> {
    if accounts_for(menu, shown.fossils, doubts_in(heeded)) { theory.explains(menu, open.clues) }
  } by {
    is_among_clues(menu, shown, open.clues, doubts_in(heeded))
  }

  proof doubts.what_is_left(open.clues, shown, doubts_in(heeded))
  prove every at, clue in shown.clues { open.clues[at][0].label == clue[0].label }
  theory.simplest(open.clues, shown.fossils, open.dishes, favored)
}

pub fn Professor.examine(edit self, fossil: Fossil) {
  claim @evidence.fossils == old @evidence.fossils + [fossil] and @memory == old @memory
  claim @denied_favorites == old @denied_favorites

  @evidence.edit_value(shown => shown.add(fossil))
  @theory = rethink(@evidence, @memory, favored: @theory.menu)
}

// The hint becomes her newest, and she forgets none of the others.
fn Professor.take_in(edit self, hint: Hint) {
  proved require hints.fit([hint], @evidence)
  claim identical(@evidence, old @evidence) and @denied_favorites == old @denied_favorites
  claim @memory == [hint] + (old @memory).filter(other => other != hint)
  claim in_force(@memory, @evidence).has(hint)

  @memory.retain(other => other != hint)
  @memory.insert(0, hint)
  proof hints.newest_are_in_force(@memory, 1, @evidence)
  @theory = rethink(@evidence, @memory, favored: @theory.menu)
}

pub type Answer = gives_way | stands_firm(clincher: Reading)

pub fn Professor.challenge(edit self, point: Point) -> Answer {
  claim identical(@evidence, old @evidence)

  // A favorite is only her opinion: she always gives it up, and reads no scrap differently.
  claim if point is :named_for(_) {
    result is :gives_way and identical(@theory, old @theory) and @memory == old @memory
  }

  claim @denied_favorites
    == if point is :named_for(dish) {
      old @denied_favorites + [dish]
    } else {
      old @denied_favorites
    }

  // If she gives way on any other point, nothing in her new theory leads to it.
  claim if result is :gives_way and point is not :named_for(_) {
    every reading in @theory.readings { not point.follows_from(reading) }
  }

  // It becomes her newest hint, and she forgets none of the others.
  claim if result is :gives_way and point is not :named_for(_) {
    @memory == [Hint.doubt(point)] + (old @memory).filter(hint => hint != :doubt(point))
  }

  // She stands firm only on a scrap that leads to the point however it's read.
  claim if result is :stands_firm(clincher) {
    identical(self, old self) and is_sound(clincher, @evidence.fossils) and every other: Reading {
      if other.label == clincher.label and is_sound(other, @evidence.fossils) {
        point.follows_from(other)
      }
    }
  }

  if point is :named_for(dish) {
    @denied_favorites.push(dish)
    return :gives_way
  }

  if doubts.clincher(@evidence.clues, point) is some(clincher) { return :stands_firm(clincher) }
  proof hints.doubt_fits(point, @evidence)
  @take_in(:doubt(point))
  :gives_way
}

// Returns whether she accepts the dish.
pub fn Professor.suggest(edit self, dish: Food) -> Bool {
  claim identical(@evidence, old @evidence) and @denied_favorites == old @denied_favorites

  // She accepts it exactly when some scrap could have come from it or its belly.
  claim result == any reading: Reading {
    is_sound(reading, @evidence.fossils) and reading.story.dish == dish
  }

  claim if result {
    @theory.menu.has(dish)
      and @memory
        == [Hint.suggestion(dish)] + (old @memory).filter(hint => hint != :suggestion(dish))
  } else {
    identical(self, old self)
  }

  proof doubts.what_is_left(@evidence.clues, @evidence, [])
  if not @evidence.clues.any(clue => clue.any(reading => reading.story.dish == dish)) {
    return false
  }

  prove every reading: Reading {
    if is_sound(reading, @evidence.fossils) {
      hints.fit([:suggestion(reading.story.dish)], @evidence)
    }
  } by {
    hints.suggestion_fits(reading, @evidence)
  }

  @take_in(:suggestion(dish))
  true
}

// How she now reads the scrap with this tag, if it's on her table.
pub fn Professor.reading_of(self, label: Label) -> Reading? {
  claim if result is some(reading) {
    reading.label == label
      and is_sound(reading, @evidence.fossils)
      and @theory.menu.has(reading.story.dish)
  }

  remnant = try (try @evidence.fossils.get(label.fossil)).remnants.get(label.scrap)
  find = @theory.readings.last_where(one => {
    one.label.fossil == label.fossil and one.remnant == remnant and one.label.scrap <= label.scrap
  }) else panic("she accounts for every scrap")

  Reading { ..find, label }
}

// The menu as she announces it.
pub fn Professor.menu(self) -> List<Food> {
  spec heeded = in_force(@memory, @evidence)
  claim is_permutation(result, @theory.menu)
  claim satisfies(result, @evidence.fossils, heeded)
  claim every other: List<Food> {
    if satisfies(other, @evidence.fossils, heeded) { other.size >= result.size }
  }

  @theory.menu.sorted_by(dish => Int(dish))
}

pub fn Professor.claims(self) -> List<Claim> {
  // Every claim follows from a sound reading of a scrap that she has been shown.
  claim every made in result {
    is_sound(made.grounds, @evidence.fossils) and made.point.follows_from(made.grounds)
  }

  // So a point that she has given up can't be among them.
  claim every made in result { @theory.readings.has(made.grounds) }

  // Nor can a favorite that has been denied.
  claim every made in result {
    if made.point is :named_for(dish) { not @denied_favorites.has(dish) }
  }

  // She says "It ate ..." of each dish on her menu, and of no other.
  claim every dish: Food {
    @theory.menu.has(dish) == any made in result { made.point == :ate(dish) }
  }

  claims.made_from(@theory, @denied_favorites)
}
