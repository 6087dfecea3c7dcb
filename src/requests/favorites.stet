// Tells a challenge to her favorite, "I didn't love figs", from one to a dish, "I didn't eat figs".
import ../tokens { Token, clauses_of }
import ../world { Food }
import ./denials { is_denial }

// What a line says about love.
pub data Love {
  // The foods that "love" or "loved" leads up to.
  foods: List<Food> = [],
  // "I didn't love it" denies it, but "I love you but it's wrong" and "I'd love to challenge"
  // don't.
  is_denied: Bool = false,
}

fn starts_love(token: Token) -> Bool { token.text is "love" | "loved" }

fn ends_love(token: Token) -> Bool { token.text is "i" | "ate" | "challenge" }

pub fn love_in(tokens: [Token]) -> Love {
  var love = Love {}, is_loving = false
  for clause in clauses_of(tokens) {
    // Love ends with its clause, unless a "not" carries it on, as in "I loved eggs, not figs".
    if clause.first() is some(first) and first.text != "not" { is_loving = false }
    for token in clause {
      if starts_love(token) { is_loving = true }
      if ends_love(token) { is_loving = false }
      if is_loving and token.meaning is :food(food, _) { love.foods.push_unique(food) }
    }

    // Love that was only carried on isn't denied: "I loved eggs, not that" could be about anything.
    if is_loving and clause.any(starts_love) and clause.any(is_denial) { love.is_denied = true }
  }

  love
}
