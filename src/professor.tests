import ./claims { Point }
import ./evidence { Label }

fn shown(fossils: [List<Remnant>]) -> Professor {
  var professor = Professor()
  for remnants in fossils { professor.examine(Fossil { remnants }) }
  professor
}

fn Professor.dishes(self) -> List<Food> { @theory.menu.sorted_by(dish => Int(dish)) }

test "with no scraps she has no menu" { expect shown([[]]).dishes().is_empty() }

test "one dish explains a scale and the shell beside it" {
  expect shown([[:shiny_scale, :spiral_shell]]).dishes() == [:fish]
}

test "a shell with no scale beside it needs a dish of its own" {
  expect shown([[:shiny_scale, :spiral_shell], [:spiral_shell]]).dishes() == [:snail, :fish]
}

test "a new fossil can overturn the old menu" {
  expect shown([[:fig_seed]]).dishes() == [:fig]
  expect shown([[:fig_seed], [:nutshell]]).dishes() == [:shrew]
}

test "stomach contents tell one dinosaur from another" {
  expect shown([[:pine_seed, :pebbly_scale]]).dishes() == [:duckbill]
  expect shown([[:fig_seed, :pebbly_scale]]).dishes() == [:longneck]
}

test "a fossil that shows nothing new doesn't change her mind" (fossil: Fossil, other: Fossil) {
  expect shown([fossil.remnants, other.remnants, fossil.remnants]).dishes()
    == shown([fossil.remnants, other.remnants]).dishes()
}

fn Professor.points(self) -> List<Point> { @claims().map(made => made.point) }

test "with no scraps she makes no claims" { expect shown([[]]).claims().is_empty() }

test "a whole life comes out of two scraps" {
  professor = shown([[:shiny_scale, :spiral_shell]])
  expect professor.points() == [
    :ate(:fish),
    :stowaway(:snail),
    :hunter,
    :lived(:river),
    :talent(:swimming),
    :named_for(:fish),
  ]
  expect professor.claims().map(made => made.grounds.label.scrap) == [0, 1, 0, 0, 0, 0]
}

test "the dish with the most scraps settles the home, the talent and the name" {
  professor = shown([[:shiny_scale], [:berry_seed], [:berry_seed]])
  expect professor.points() == [
    :ate(:fish),
    :ate(:berry),
    :hunter,
    :grazer,
    :lived(:volcano),
    :talent(:sniffing),
    :named_for(:berry),
  ]
  expect professor.claims()[1].grounds.label == Label { fossil: 1, scrap: 0 }
}

test "she claims just the dishes on her menu" (first: Fossil, second: Fossil) {
  professor = shown([first.remnants, second.remnants])
  dish = each(Food.all)
  expect professor.points().has(:ate(dish)) == professor.theory.menu.has(dish)
}
