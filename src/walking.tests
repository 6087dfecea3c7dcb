import ./playing { reply_to }
import ./reading { eats, spots }
import ./sentences { actions_in }

test "a walk ends where it's headed, whatever landmark it names" {
  verb = each("I go", "I ran", "stomp", "we are walking", "I boogie")
  relation = each("from", "near", "away from", "near to", "from the top of", "which is near")
  for goal in Place.all {
    for other in Place.all {
      landmark = "{relation} {other.title}"
      expect actions_in("{verb} to {goal.title} {landmark}") == [:go(goal)]
      expect actions_in("{verb} to {goal.title}, {landmark}") == [:go(goal)]
      expect actions_in("{verb} {landmark} to {goal.title}") == [:go(goal)]
      expect actions_in("From {other.title}, {verb} into {goal.title}") == [:go(goal)]
    }
  }
}

test "a walk that names only landmarks goes nowhere" {
  verb = each("I go", "I run away", "flee", "I escaped", "I am flying", "I boogie away", "I come")
  relation = each("from", "near")
  for place in Place.all {
    expect actions_in("{verb} {relation} {place.title}").is_empty()
    expect actions_in("{verb} {relation} {place.title} and the big hill").is_empty()
    expect actions_in("{verb} from a raptor {relation} {place.title}") == [spots(:raptor)]
    expect actions_in("eat a fig and {verb} {relation} {place.title}") == [eats(:fig)]
    expect actions_in("eat a fig while {verb} {relation} {place.title}") == [eats(:fig)]
  }
}

test "a place that's left is never where a walk ends, and a place that's left for is" {
  leaving = each("leave", "I leave", "I left", "I'm leaving", "he leaves", "I flee", "I escaped")
  for place in Place.all {
    expect actions_in("{leaving} {place.title}").is_empty()
    expect actions_in("{leaving} {place.title} and I eat a fig").all(action => action is not :go(_))
    for goal in Place.all {
      for onward in ["for", "and go to"] {
        expect actions_in("{leaving} {place.title} {onward} {goal.title}") == [:go(goal)]
      }
    }

    for way in ["for", "to"] {
      expect actions_in("{leaving} {way} {place.title}") == [:go(place)]
    }
  }
}

test "outside a walk, a place after \"from\" or \"near\" is where it happens" {
  opening = each(
    "eat a fish",
    "eat a fish that came",
    "a fish",
    "I go to eat a fish",
    "I see a fish",
    "I drink",
  )
  relation = each("from", "near")
  for place in Place.all {
    expect actions_in("{opening} {relation} {place.title}") == [:go(place)] + actions_in(opening)
    expect actions_in("go to the beach and grab a fish {relation} {place.title}")
      == [:go(:beach), :go(place), spots(:fish)]
  }
}

test "I don't walk to the place that I'm leaving or passing" {
  expect reply_to(["2", "I go to the forest from the beach"]).starts_with("You are in the forest.")
  expect reply_to(["2", "I go to the swamp near the volcano"]).starts_with("You are in the swamp.")
  expect reply_to(["2", "I run away from the volcano"]).starts_with("ROAR! Nothing much happens.")
  expect reply_to(["2", "I run away from the volcano", "look"])
    .starts_with("You are on the plains.")
  expect reply_to(["2", "eat a fish from the swamp"]).starts_with("You are in the swamp.")
}

test "leaving the volcano doesn't put me on it" {
  expect reply_to(["2", "I leave the volcano", "look"]).starts_with("You are on the plains.")
}
