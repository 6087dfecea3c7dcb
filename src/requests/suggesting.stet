// Finds the dishes that a line suggests. They follow a cue, such as "I ate" or "what about".
import ../sentences
import ../splitting
import ../tokens { Token, clauses_of }
import ../world { Food }
import ./denials { disputed_in, is_denial, is_outright }
import ./topics { topic_in }

// How many words at the start of `rest` introduce a suggestion, if any do.
fn cue_size(rest: [Token]) -> Int? {
  match rest.first_items(2).map(token => token.text[..]) {
    ["i" | "it", "ate"] | ["what" | "how", "about"] => 2
    ["suggest", ..] => 1
    else => none
  }
}

fn find_cue(clause: [Token]) -> Int? {
  for at in 0..clause.size {
    if cue_size(clause[at..]) is not none { return at }
  }

  none
}

// "I don't think it ate fish" and "It ate fish? Never!" deny it, but "no I ate fish" doesn't.
fn is_cue_denied(clause: [Token], cue: Int, later: [[Token]]) -> Bool {
  lead = clause[..cue]
  is_retort = lead.last()?.text is some("no" | "wrong")
  is_echo = clause.get(cue + 1)?.text == "ate"
    and clause.last()?.text == "?"
    and later.first_where(next => not next.is_empty()) is some(answer)
    and answer.any(is_denial)
  is_echo or not is_retort and lead.any(token => is_denial(token) or token.meaning is :negation)
}

// The position of the first cue that's meant.
fn suggestion_start(tokens: [Token]) -> Int? {
  clauses = clauses_of(tokens)
  var start = 0
  for at, clause in clauses {
    if find_cue(clause) is some(cue) and not is_cue_denied(clause, cue, clauses[at + 1..]) {
      return start + cue
    }

    start += clause.size + 1
  }

  none
}

const i_ate: List<Token> = splitting.tokens_in("I ate")

// With each cue as a plain "I ate", the dishes can be read just as meals are during the week.
fn reword_cues(said: [Token]) -> List<Token> {
  var reworded = List<Token>(), next = 0
  while said.get(next) is some(token) {
    if cue_size(said[next..]) is some(size) {
      // A "no" that leads into the cue is only a pause.
      lead = (reworded.find_last_where(word => word.text is not "no" | ",") else -1) + 1
      for edit word in reworded[lead..] { word = Token { text: ",", meaning: :pause } }
      reworded.extend(i_ate)
      next += size
    } else {
      reworded.push(token)
      next += 1
    }
  }

  reworded
}

// The dishes that are put to her, which may be none that she knows. A line that disputes something
// is no suggestion.
pub fn suggestion_in(line: [Token]) -> List<Food>? {
  tokens = line.filter(token => token.text is not "maybe" | "perhaps")
  start = try suggestion_start(tokens)
  (before, said) = (tokens[..start], reword_cues(tokens[start..]))
  dishes = sentences.dishes_eaten_in(said)
  if not line.any(is_denial) or disputed_in(line) is none { return dishes }

  // In "No, what about eggs?", the "no" isn't to the eggs.
  is_bare_no = topic_in(before) is none and not before.any(is_outright) and not said.any(is_denial)
  if is_bare_no and not dishes.is_empty() { dishes } else { none }
}
