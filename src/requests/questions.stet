// Tells when "why" and "how" ask a question. "How about 3" does, but "how about frogs" offers food.
import ../tokens { Token }
import ./topics { topic_in }

// Whether the first thing that the next clause names is a food. It stops at any later "how",
// which gets its own turn, so that a long line is read only once.
fn leads_to_food(rest: [Token]) -> Bool {
  start = rest.find_where(token => not token.is_pause()) else return false
  size = rest[start..].find_where(token => token.is_pause() or token.text == "how")
  clause = rest[start..].first_items(size else rest.size)
  topic = topic_in(clause) else return clause.any(token => token.meaning is :modern_food(_))
  topic is :food(_)
}

fn starts_with_how_about(rest: [Token]) -> Bool {
  rest is [how, about, ..] and how.text == "how" and about.text == "about"
}

// Whether any "how about" leads to a food. If one does, none in the line is a question.
pub fn offers_food(tokens: [Token]) -> Bool {
  for at in 0..tokens.size {
    if starts_with_how_about(tokens[at..]) and leads_to_food(tokens[at + 2..]) { return true }
  }

  false
}

// `is_offer` says whether the whole line offers food.
pub fn has_question(tokens: [Token], is_offer: Bool) -> Bool {
  for at, token in tokens {
    if is_offer and starts_with_how_about(tokens[at..]) { continue }
    if token.text is "why" | "how" { return true }
  }

  false
}
