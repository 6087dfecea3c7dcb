// A word in a line, and the small questions that the rules for reading a line share.
import ./spelling
import ./vocabulary { Word }

// A word as it was typed, for the rules that go by more than its meaning.
pub data Token { text: Text, meaning: Word }

// Whether it's a food that can be eaten here, which pizza isn't.
pub fn Token.is_food(self) -> Bool { @meaning is :food(_, _) }

pub fn Token.is_food_of_any_age(self) -> Bool { @meaning is :food(_, _) | :modern_food(_) }

pub fn Token.names_other_animal(self) -> Bool {
  @meaning is :unknown(name) and spelling.is_other_animal(name)
}

pub fn Token.is_food_or_animal(self) -> Bool { @is_food() or @names_other_animal() }

pub fn Token.is_player(self) -> Bool { vocabulary.is_player(@text) }

pub fn Token.is_pause(self) -> Bool { @meaning is :pause }

// Exactly one pause lies between each clause and the next, so ", and" has an empty clause in it.
pub fn clauses_of(tokens: [Token]) -> List<[Token]> {
  tokens.split_where(token => token.is_pause())
}
