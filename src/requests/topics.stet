// Finds the claim or the scrap that a request is about.
import ../evidence { Label }
import ../remarks
import ../tokens { Token }
import ../world { Food, Place }

// A claim may be picked out by its number, its scrap or what it's about.
pub type Topic = number(Int) | scrap(Label) | food(Food) | favorite(Food) | place(Place)

// Reads a tag such as "b2".
pub fn label_in(word: Str) -> Label? {
  fossil = try remarks.letters.lower_ascii().find(try word.get(0))
  number = try word[1..].to_int()
  Label { fossil, scrap: try Size.of(number - 1) }
}

// The first thing that's named. In "3 fish" and "sea snails", that's the food.
pub fn topic_in(tokens: [Token]) -> Topic? {
  for at, token in tokens {
    next = tokens[at + 1..].first_where(later => later.meaning is not :filler)
    is_before_food = next?.meaning is some(:food(_, _))
    is_after_cue = tokens.get(at - 1)?.text is some("challenge" | "why" | "claim" | "number")
    if token.text.to_int() is some(number) and (is_after_cue or not is_before_food) {
      return :number(number)
    }

    if label_in(token.text) is some(label) { return :scrap(label) }
    if token.meaning is :food(food, _) { return :food(food) }
    if token.meaning is :place(place) and not is_before_food { return :place(place) }
  }

  none
}
