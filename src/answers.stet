// Reads the answer to her "Which claim?" or "Which dish?" as the rest of what the player had asked.
import ./bellies
import ./requests/topics
import ./splitting
import ./tokens { Token }
import ./vocabulary

const which_claim = "Which claim? Give me its number, as in WHY 1 or CHALLENGE 1."
const which_dish = "Which dish? Name one, as in I ATE EGGS."

// A request that names no claim or dish. `opening` is how it would begin if said in one line.
pub table Unfinished | opening: Str      | question: Str {
  why                | "why"             | which_claim
  challenge          | "challenge"       | which_claim
  favorite           | "challenge loved" | which_claim
  suggestion         | "I ate"           | which_dish
}

// These add nothing to what's named, as in "by the river" or "a fish and some big frogs, please".
fn is_small_word(token: Token) -> Bool {
  token.meaning is :filler and not vocabulary.says_i(token.text)
    or token.text is "," | "and" | "a" | "an" | "by"
}

fn is_number(token: Token) -> Bool {
  token.text.bytes.all(byte => byte.is_digit())
    or token.text == "one"
    or token.meaning is :amount(:counted(_))
}

// Whether the words only list foods, as in "3 sea snails" or "a frog that ate a worm".
fn lists_foods(named: [Token]) -> Bool {
  for at, token in named {
    is_belly = token.meaning is :inside
      or token.meaning is :eat and named.get(at - 1)?.meaning is some(:inside)
    if not (token.is_food_of_any_age() or is_belly or token.meaning is :amount(_) | :place(_)) {
      return false
    }
  }

  named.last() is some(last) and last.is_food_of_any_age()
}

// Whether the line is only a number, a tag, a place or some foods.
fn is_answer(line: Str) -> Bool {
  named = bellies.reword(splitting.tokens_in(line)).filter(token => not is_small_word(token))
  lists_foods(named)
    or named is [only]
      and (is_number(only) or topics.label_in(only.text) is not none or only.meaning is :place(_))
}

// An answer becomes the whole request. Any other line stays as it is.
pub fn in_full(line: Str, unfinished: Unfinished?) -> Text {
  if unfinished is some(asked) and is_answer(line) { "{asked.opening} {line}" } else { line }
}
