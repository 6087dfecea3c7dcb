// Sharing out the tags that the dishes want is the same as finding each a reading of its own.
part of suggestions

proof fn picks_are_readings(
  picks: [Label],
  wants: [List<Label>],
  dishes: [Food],
  clues: [Clue],
  fossils: [Fossil],
) {
  require are_wants(wants, dishes, clues, fossils),
    matching.satisfies(picks, wants),
    dishes.size <= max_list_size
  claim any readings: List<Reading> { make_room(readings, dishes, clues, fossils) }

  if dishes.size == 0 {
    prove make_room([], dishes, clues, fossils)
  } else {
    prove wants[0].has(picks[0])
    spec all = clues.flat_map(clue => clue)
    spec readings = range_list(0, dishes.size).map(at => Reading {
      ..(all.first_where(like => is_own(like, dishes[at]) and is_like(picks[at], like, fossils))
        else clues[0][0]),
      label: picks[at],
    })

    prove every at, dish in dishes {
      readings[at].label == picks[at]
        and is_own(readings[at], dish)
        and is_among(readings[at], clues, fossils)
    } by {
      prove wants[at].has(picks[at])
      prove any like in all { is_own(like, dish) and is_like(picks[at], like, fossils) }
    }

    prove make_room(readings, dishes, clues, fossils)
  }
}

proof fn readings_are_picks(
  readings: [Reading],
  wants: [List<Label>],
  dishes: [Food],
  clues: [Clue],
  fossils: [Fossil],
) {
  require are_wants(wants, dishes, clues, fossils), make_room(readings, dishes, clues, fossils)
  require dishes.all_distinct(dish => dish), dishes.size <= max_list_size
  claim any picks: List<Label> { matching.satisfies(picks, wants) }

  spec picks =
    dishes.map(dish => readings[readings.find_where(reading => is_own(reading, dish)) else 0].label)
  prove every at, pick in picks { wants[at].has(pick) }
  prove matching.satisfies(picks, wants)
}
