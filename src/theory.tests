import ./evidence { Evidence }
import ./remarks
import ./world { Remnant }

// Her finds, each as its first tag and its dish, if she heeds these suggestions, newest first.
fn finds(fossils: [List<Remnant>], suggested: [Food]) -> Text {
  var shown = Evidence()
  for remnants in fossils { shown.add(Fossil { remnants }) }
  if not suggestions.have_room(suggested, shown.clues, shown.fossils) { return "no room" }
  readings = simplest(shown.clues, shown.fossils, suggested, favored: []).readings
  readings.map(one => "{remarks.tag(one.label)} {one.story.dish.name}").join(", ")
}

test "a suggested dish is on the menu, even if that makes it longer" {
  expect finds([[:fig_seed, :nutshell]], []) == "A1 shrew, A2 shrew"
  expect finds([[:fig_seed, :nutshell]], [:fig]) == "A1 fig, A2 nut"
}

test "two pebbly scales can be two dinosaurs, but one can't" {
  expect finds([[:pebbly_scale, :pebbly_scale]], [:duckbill, :triceratops])
    == "A1 duckbill, A2 triceratops"
  expect finds([[:pebbly_scale]], [:duckbill, :triceratops]) == "no room"
}

test "a hard dish needs its hard part, whatever its belly could explain" {
  expect finds([[:fig_seed, :pebbly_scale]], [:longneck, :duckbill]) == "no room"
}

test "the newest suggestion takes the last tag" {
  scales = List.filled(4, Remnant.pebbly_scale)
  expect finds([scales], [:triceratops, :longneck, :duckbill])
    == "A1 duckbill, A3 longneck, A4 triceratops"
  expect finds([scales, [:pebbly_scale]], [:longneck, :triceratops, :duckbill])
    == "A1 duckbill, A4 triceratops, B1 longneck"
}

test "a tag can't be spared if it's another dish's only scrap" {
  expect finds([[:fig_seed, :fig_seed, :nutshell]], [:shrew, :fig, :nut])
    == "A1 fig, A2 shrew, A3 nut"
}

test "a tag can't be spared if an older suggestion is waiting for it" {
  fossil: List<Remnant> = [:wing_shell, :wing_shell, :spiral_shell, :spiral_shell]
  expect finds([fossil], [:frog, :ammonite, :snail, :beetle])
    == "A1 beetle, A2 frog, A3 snail, A4 ammonite"
}

test "a dish that has a scrap by the usual reading takes no other" {
  expect finds([[:fig_seed, :nutshell, :nutshell]], [:shrew, :nut]) == "A1 shrew, A2 nut"
}
