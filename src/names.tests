// However a name is written, the game goes just as it does for the name that the game prints.
import ./playing { transcript }

// Each has an "_" for a name, in the singular.
const frames = [
  "eat a _",
  "eat 2 _ and a fig",
  "_",
  "eat a fig and _",
  "eat a _ that ate a duckbill",
  "eat a _ with a duckbill inside",
  "eat a fish that ate a _",
  "eat _ eggs",
  "the _ eats a fish",
  "my _ eats a fish",
  "_ eats a fish",
  "a _ eats a fish",
  "a _ chases me",
  "I eat a nut. _ roars",
  "I go to the forest. _ eats a fish",
  "I see a _ and eat it before bed",
]

// Each sentence is tried by a T. rex and by a Triceratops, and the whole week is played out.
fn expect_same_games(typed: Str, printed: Str) {
  for player in ["1", "2"] {
    for frame in frames {
      expect transcript([player, frame.replace("_", typed), "skip", "challenge {typed}"])
        == transcript([player, frame.replace("_", printed), "skip", "challenge {printed}"])
    }
  }
}

test "a T. rex is a T. rex, whatever follows its T" {
  typed = each("t-rex", "T rex", "T.Rex", "T.  rex", "T - REX", "t.-rex", "T–rex", "trex", "Rex")
  expect_same_games(typed, "T. rex")
  expect transcript([typed]) == transcript(["1"])
}
