fn shown(fossils: [List<Remnant>]) -> Professor {
  var professor = Professor()
  for remnants in fossils { professor.examine(Fossil { remnants }) }
  professor
}

fn Professor.dishes(self) -> List<Food> { @theory.menu.sorted_by(dish => Int(dish)) }

test "with no scraps she has no menu" { expect shown([[]]).dishes().is_empty() }

test "one dish explains a scale and the shell beside it" {
  expect shown([[:shiny_scale, :spiral_shell]]).dishes() == [:fish]
}

test "a shell with no scale beside it needs a dish of its own" {
  expect shown([[:shiny_scale, :spiral_shell], [:spiral_shell]]).dishes() == [:snail, :fish]
}

test "a new fossil can overturn the old menu" {
  expect shown([[:fig_seed]]).dishes() == [:fig]
  expect shown([[:fig_seed], [:nutshell]]).dishes() == [:shrew]
}

test "stomach contents tell one dinosaur from another" {
  expect shown([[:pine_seed, :pebbly_scale]]).dishes() == [:duckbill]
  expect shown([[:fig_seed, :pebbly_scale]]).dishes() == [:longneck]
}

test "a fossil that shows nothing new doesn't change her mind" (fossil: Fossil, other: Fossil) {
  expect shown([fossil.remnants, other.remnants, fossil.remnants]).dishes()
    == shown([fossil.remnants, other.remnants]).dishes()
}
