// Checks the professor against a slow model, which follows the food web by itself and tries menus
// one after another.
import ./digestion { Fossil }
import ./professor { Professor }
import ./world { Food, Remnant }

// Whether eating `food` could leave `remnant`, and leave nothing that the fossil lacks.
fn could_leave(food: Food, remnant: Remnant, fossil: Fossil) -> Bool {
  if food.remnant is some(own) and not fossil.remnants.has(own) { return false }
  food.remnant == remnant or world.diet(food).any(prey => could_leave(prey, remnant, fossil))
}

fn accounts_for(menu: [Food], fossils: [Fossil]) -> Bool {
  fossils.all(fossil => {
    fossil.remnants.all(remnant => menu.any(dish => could_leave(dish, remnant, fossil)))
  })
}

// Whether adding at most `room` of the choices to `menu` accounts for the fossils.
fn can_finish(menu: [Food], choices: [Food], room: Int, fossils: [Fossil]) -> Bool {
  if accounts_for(menu, fossils) { return true }
  if room <= 0 or not accounts_for(menu + choices, fossils) { return false }
  can_finish(menu + choices[..1], choices[1..], room - 1, fossils)
    or can_finish(menu, choices[1..], room, fossils)
}

type Move = dig(Remnant, Remnant?, Remnant?) | challenge(Food)
type Moves = List<Move> where it.size <= 8

test "after any digs and challenges, her menu fits every scrap and no shorter one does" (
  moves: Moves,
) {
  var professor = Professor(), fossils = List<Fossil>(), doubted = List<Food>()
  for move in moves {
    match move {
      :dig(first, second, third) => {
        fossil = Fossil { remnants: [some(first), second, third].filter_map(scrap => scrap) }
        fossils.push(fossil)
        professor.examine(fossil)
      }
      :challenge(dish) => {
        is_avoidable = accounts_for(Food.all.filter(food => food != dish), fossils)
        expect (professor.challenge(:ate(dish)) is :gives_way) == is_avoidable
        if is_avoidable { doubted.push(dish) }
      }
    }

    var allowed = Food.all.list()
    for dish in doubted.reversed() {
      fewer = allowed.filter(food => food != dish)
      if accounts_for(fewer, fossils) { allowed = fewer }
    }

    menu = professor.theory.menu
    expect accounts_for(menu, fossils) and menu.all(dish => allowed.has(dish))
    useful = allowed.filter(dish => {
      fossils.any(fossil => fossil.remnants.any(remnant => could_leave(dish, remnant, fossil)))
    })

    expect menu.is_empty() or not can_finish([], useful, menu.size - 1, fossils)
  }
}
