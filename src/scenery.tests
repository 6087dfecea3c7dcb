import ./world { Mouthful }

fn frog_dinner() -> Meal {
  Meal {
    place: :swamp,
    helping: "2 frogs",
    mouthful: Mouthful { dish: :frog, swallowed: [:snail, :leaf] },
  }
}

test "a meal tells what was inside it" {
  expect eating(frog_dinner()).ends_with("had swallowed a snail, which had swallowed a leaf!")
  expect summary(frog_dinner()) == "2 frogs (with a snail and a leaf inside)"
}

test "a dropping tells what vanished and what's left" {
  expect digesting(digestion.digest(:monday, [frog_dinner(), frog_dinner()]))
    == "Gurgle, gurgle... PLOP! No trace is left of the frogs and leaves. The dropping holds 2 spiral shells."
}
