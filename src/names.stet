// Makes one name of two words, as in "jelly fish" or "Tyrannosaurus rex".
import ./spelling { is_other_animal, meaning_of }
import ./tokens { Token }
import ./vocabulary { is_exact_name, singulars }

// The name that two words spell together, as "jelly fish" and "Utah raptor" do.
fn spelled_by(first: Token, second: Token) -> Token? {
  // "Me at" isn't meat, and "a long neck" is mostly just a neck.
  is_part = first.meaning is :unknown(_) | :food(_, _) | :place(_)
    and second.meaning is :unknown(_) | :food(_, _)
  if not is_part or first.text == "long" { return none }
  text = "{first.text}{second.text}"
  is_name = is_exact_name(text) or singulars(text).any(is_exact_name)
  if is_name { Token { text, meaning: meaning_of(text) } } else { none }
}

fn is_dinosaur(token: Token) -> Bool { token.text is "dinosaur" | "dinosaurs" | "dino" | "dinos" }

// Whether the word only says what kind of thing was named, or what part of it.
fn is_kind_word(token: Token, is_plant: Bool) -> Bool {
  if is_plant {
    token.text is "plant" | "plants" | "fruit" | "fruits" | "seed" | "seeds"
  } else {
    is_dinosaur(token) or token.text is "meat" | "rex"
  }
}

// The one thing that two names in a row mean, as in "Tyrannosaurus rex" or "raptor dinosaur".
fn named_by(first: Token, second: Token) -> Token? {
  // In "a dinosaur called Spinosaurus", only the name says what it is.
  if is_dinosaur(first) and second.text is "called" | "named" {
    return Token { ..second, meaning: :filler }
  }

  if is_dinosaur(first) and second.names_other_animal() { return second }
  :food(second_food, usual) = second.meaning else return none

  // A name that's only repeated, as in "fish fish fish", is a list.
  if first.text == second.text or singulars(second.text).has(first.text) { return none }
  match first.meaning {
    :food(food, :one) if food == second_food => second
    :food(_, :one) if is_dinosaur(first) and not second_food.is_plant => second
    :food(food, :one) if is_kind_word(second, food.is_plant) => Token {
      ..first,
      meaning: :food(food, usual),
    }
    :food(:tyrannosaur, _) if second.text == "rex" => first
    :unknown(name) if is_kind_word(second, is_plant: false) and is_other_animal(name) => first
    else => none
  }
}

pub fn joined(first: Token, second: Token) -> Token? {
  spelled_by(first, second) else named_by(first, second)
}
