// Finds what a challenge denies.
import ../tokens { Token, clauses_of }
import ./topics { Topic, topic_in }

pub fn is_denial(token: Token) -> Bool {
  is_outright(token) or token.text is "wrong" | "no" | "not" | "never" | "didnt"
}

pub fn is_outright(token: Token) -> Bool { token.text is "challenge" | "prove" }

// What's denied: the fish in "I ate eggs, not fish", and nothing in "No, I ate eggs".
pub fn disputed_in(tokens: [Token]) -> Topic? {
  for clause in clauses_of(tokens) {
    command = clause.find_where(token => token.text == "challenge")
    denial = (command else clause.find_last_where(is_denial)) else continue
    is_retort = clause[denial].text is "no" | "wrong" and clause.get(denial + 1)?.text == "i"
    if is_retort { continue }
    if (topic_in(clause[denial..]) else topic_in(clause)) is some(topic) { return topic }
  }

  // "Fish? Never!" and "It ate fish? Prove it!" name it in a clause of its own.
  may_own_to_it = tokens.any(token => token.text == "i" or token.meaning is :eat)
  if tokens.any(is_outright) or not may_own_to_it { topic_in(tokens) } else { none }
}
