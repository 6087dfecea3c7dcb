import ./digestion { Fossil }
import ./world { Remnant }

// What she says on seeing the last of the fossils.
fn lecture_on(fossils: [List<Remnant>]) -> Text {
  var professor = Professor(), lecture = Lecture(), page = Page()
  for at, remnants in fossils {
    page = Page()
    professor.examine(Fossil { remnants })
    show_fossil(professor, at, edit page)
    lecture.revise(professor, edit page)
  }

  page.lines.join("\n")
}

test "the first lecture numbers each claim and names its scrap" {
  expect lecture_on([[:shiny_scale, :shiny_scale, :spiral_shell]]) == """
    Dropping A:
      A1-A2  2 shiny scales (from a fish, she says)
      A3     a spiral shell (from a snail inside a fish, she says)
    PROFESSOR: Aha! I can see this creature's whole life before me.
       1. It ate fish. I'd bet my hat on it. [A1: shiny scale]
       2. It swallowed snails only by accident. Blame the fish. [A3: spiral shell]
       3. It was a fearsome hunter. [A1: shiny scale]
       4. It lived by the river. [A1: shiny scale]
       5. It was a champion swimmer. [A1: shiny scale]
       6. It loved fish best, so I name it Splashodon plopi. [A1: shiny scale]
    PROFESSOR: The menu: fish. That explains all 3 scraps.
    """
}

test "a revision crosses out the old claims and gives new ones new numbers" {
  revision = lecture_on([[:shiny_scale, :spiral_shell], [:spiral_shell]])
  expect revision.contains("x It swallowed snails only by accident (2)")
  expect revision.contains("7. It ate snails.")
  expect not revision.contains("1. It ate fish")
}

test "an empty fossil adds nothing" {
  expect lecture_on([[]]).contains("No scraps, no claims.")
  expect lecture_on([[:fig_seed], []]).contains("I need not change a single word.")
}
