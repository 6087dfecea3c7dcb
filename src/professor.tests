fn shown(fossils: [List<Remnant>]) -> Professor {
  var professor = Professor()
  for remnants in fossils { professor.examine(Fossil { remnants }) }
  professor
}

test "with no scraps she has no menu" { expect shown([[]]).menu().is_empty() }

test "one dish explains a scale and the shell beside it" {
  expect shown([[:shiny_scale, :spiral_shell]]).menu() == [:fish]
}

test "a shell with no scale beside it needs a dish of its own" {
  expect shown([[:shiny_scale, :spiral_shell], [:spiral_shell]]).menu() == [:snail, :fish]
}

test "a new fossil can overturn the old menu" {
  expect shown([[:fig_seed]]).menu() == [:fig]
  expect shown([[:fig_seed], [:nutshell]]).menu() == [:shrew]
}

test "stomach contents tell one dinosaur from another" {
  expect shown([[:pine_seed, :pebbly_scale]]).menu() == [:duckbill]
  expect shown([[:fig_seed, :pebbly_scale]]).menu() == [:longneck]
}

test "a fossil that shows nothing new doesn't change her mind" (fossil: Fossil, other: Fossil) {
  expect shown([fossil.remnants, other.remnants, fossil.remnants]).menu()
    == shown([fossil.remnants, other.remnants]).menu()
}

test "each tag on her table has a reading, and no other has" {
  professor = shown([[:fig_seed, :fig_seed, :eggshell]])
  dishes = [0, 1, 2, 3].map(scrap => professor.reading_of(Label { fossil: 0, scrap })?.story.dish)
  expect dishes == [some(Food.fig), some(Food.fig), some(Food.egg), none]
  expect professor.reading_of(Label { fossil: 1, scrap: 0 }) is none
}

fn Professor.points(self) -> List<Point> { @claims().map(made => made.point) }

test "with no scraps she makes no claims" { expect shown([[]]).claims().is_empty() }

test "a whole life comes out of two scraps" {
  professor = shown([[:shiny_scale, :spiral_shell]])
  expect professor.points() == [
    :ate(:fish),
    :stowaway(:snail),
    :hunter,
    :lived(:river),
    :talent(:swimming),
    :named_for(:fish),
  ]
  expect professor.claims().map(made => made.grounds.label.scrap) == [0, 1, 0, 0, 0, 0]
}

test "the dish with the most scraps settles the home, the talent and the name" {
  professor = shown([[:shiny_scale], [:berry_seed], [:berry_seed]])
  expect professor.points() == [
    :ate(:fish),
    :ate(:berry),
    :hunter,
    :grazer,
    :lived(:volcano),
    :talent(:sniffing),
    :named_for(:berry),
  ]
  expect professor.claims()[1].grounds.label == Label { fossil: 1, scrap: 0 }
}

test "she claims just the dishes on her menu" (first: Fossil, second: Fossil) {
  professor = shown([first.remnants, second.remnants])
  dish = each(Food.all)
  expect professor.points().has(:ate(dish)) == professor.theory.menu.has(dish)
}

test "a challenge sends her to the next simplest story" {
  var professor = shown([[:shiny_scale, :spiral_shell]])
  expect professor.challenge(:stowaway(:snail)) == :gives_way
  expect professor.menu() == [:snail, :fish]
  expect professor.challenge(:ate(:fish)) == :gives_way
  expect professor.menu() == [:snail, :pterosaur]
}

test "she stands firm on a scrap that nothing else explains" {
  var professor = shown([[:fig_seed], [:rough_scale]])
  expect professor.challenge(:hunter) is :stands_firm(clincher)
    and clincher.label == Label { fossil: 1, scrap: 0 }
}

test "when two challenges conflict, the newer one wins" {
  var professor = shown([[:fig_seed]])
  _ = professor.challenge(:ate(:fig))
  expect professor.menu() == [:shrew]
  _ = professor.challenge(:ate(:shrew))
  expect professor.menu() == [:fig]
}

test "she remembers a challenge until a new fossil overrules it" {
  var professor = shown([[:pine_seed, :pebbly_scale]])
  _ = professor.challenge(:grazer)
  _ = professor.challenge(:ate(:duckbill))
  professor.examine(Fossil { remnants: [:pine_seed] })
  expect professor.menu() == [:bird, :triceratops]

  professor.examine(Fossil { remnants: [:lily_seed] })
  expect professor.points().has(:grazer)
}

test "she accepts a dish just when a scrap could be from it or its belly" {
  accepted = Food.all.filter(dish => {
    var professor = shown([[:spiral_shell]])
    professor.suggest(dish)
  })

  expect accepted == [:snail, :ammonite, :frog]
}

test "she forgets a dish that she turned down" {
  var professor = shown([[:fig_seed]])
  expect not professor.suggest(:frog)
  professor.examine(Fossil { remnants: [:wing_shell] })
  expect professor.menu() == [:fig, :beetle]
}

test "a suggestion that's set aside returns when there's room" {
  var professor = shown([[:pebbly_scale]])
  expect professor.suggest(:triceratops) and professor.suggest(:longneck)
  expect professor.menu() == [:longneck]
  professor.examine(Fossil { remnants: [:pebbly_scale] })
  expect professor.menu() == [:triceratops, :longneck]
}

test "of a suggestion and a challenge that conflict, the newer one wins" {
  var professor = shown([[:fig_seed]])
  expect professor.suggest(:shrew) and professor.challenge(:hunter) is :gives_way
  expect professor.menu() == [:fig]
  expect professor.suggest(:shrew) and professor.menu() == [:shrew]
}

test "a suggested dish still keeps away from a home that I've denied" {
  var professor = shown([[:spiral_shell]])
  expect professor.challenge(:lived(:swamp)) is :gives_way and professor.suggest(:frog)
  expect professor.points().has(:ate(:frog)) and professor.points().has(:lived(:river))
}

test "a suggestion doesn't revive a denied favorite" {
  var professor = shown([[:fig_seed]])
  expect professor.challenge(:named_for(:fig)) is :gives_way and professor.suggest(:fig)
  expect not professor.points().has(:named_for(:fig))
}
