// Works out what the player asks for at the museum.
import ./answers { Unfinished }
import ./digestion { Day }
import ./evidence { Label }
import ./requests/denials { disputed_in, is_denial, is_outright }
import ./requests/digging { asks_to_dig, days_like }
import ./requests/favorites { love_in }
import ./requests/questions { has_question, offers_food }
import ./requests/topics { Topic, label_in, topic_in }
import ./requests/undoing { is_plain_undo, speaks_of_undoing }
import ./sentences
import ./vocabulary { Token }
import ./world { Food }

pub type Request =
  | dig(Day?)
  | why(Topic)
  | challenge(Topic)
  | suggest(List<Food>)
  | unfinished(Unfinished)
  | undo
  | unclear_undo
  | trace(Label?)
  | lecture
  | scraps
  | diary
  | finish
  | help
  | unclear

fn challenge_in(tokens: [Token]) -> Request {
  match disputed_in(tokens) {
    some(:food(food)) if love_in(tokens).foods.has(food) => :challenge(:favorite(food))
    some(topic) => :challenge(topic)
    none => :unfinished(if love_in(tokens).is_denied { :favorite } else { :challenge })
  }
}

fn suggestion_of(take dishes: List<Food>) -> Request {
  if dishes.is_empty() { :unfinished(:suggestion) } else { :suggest(dishes) }
}

// How many words at the start of `rest` introduce a suggestion, if any do.
fn cue_size(rest: [Token]) -> Int? {
  match rest.first_items(2).map(token => token.text[..]) {
    ["i" | "it", "ate"] | ["what" | "how", "about"] => 2
    ["suggest", ..] => 1
    else => none
  }
}

fn find_cue(clause: [Token]) -> Int? {
  for at in 0..clause.size {
    if cue_size(clause[at..]) is not none { return at }
  }

  none
}

// "I don't think it ate fish" and "It ate fish? Never!" deny it, but "no I ate fish" doesn't.
fn is_cue_denied(clause: [Token], cue: Int, later: [[Token]]) -> Bool {
  lead = clause[..cue]
  is_retort = lead.last()?.text is some("no" | "wrong")
  is_echo = clause.get(cue + 1)?.text == "ate"
    and clause.last()?.text == "?"
    and later.first_where(next => not next.is_empty()) is some(answer)
    and answer.any(is_denial)
  is_echo or not is_retort and lead.any(token => is_denial(token) or token.meaning is :negation)
}

// The position of the first cue that's meant.
fn suggestion_start(tokens: [Token]) -> Int? {
  clauses = tokens.split_where(token => token.meaning is :pause)
  var start = 0
  for at, clause in clauses {
    if find_cue(clause) is some(cue) and not is_cue_denied(clause, cue, clauses[at + 1..]) {
      return start + cue
    }

    start += clause.size + 1
  }

  none
}

const i_ate: List<Token> = vocabulary.tokens_in("I ate")

// With each cue as a plain "I ate", the dishes can be read just as meals are during the week.
fn reword_cues(said: [Token]) -> List<Token> {
  var reworded = List<Token>(), next = 0
  while said.get(next) is some(token) {
    if cue_size(said[next..]) is some(size) {
      // A "no" that leads into the cue is only a pause.
      lead = (reworded.find_last_where(word => word.text is not "no" | ",") else -1) + 1
      for edit word in reworded[lead..] { word = Token { text: ",", meaning: :pause } }
      reworded.extend(i_ate)
      next += size
    } else {
      reworded.push(token)
      next += 1
    }
  }

  reworded
}

// The dishes that are put to her, which may be none that she knows. A line that disputes something
// is no suggestion.
fn suggestion_in(line: [Token]) -> List<Food>? {
  tokens = line.filter(token => token.text is not "maybe" | "perhaps")
  start = try suggestion_start(tokens)
  (before, said) = (tokens[..start], reword_cues(tokens[start..]))
  dishes = sentences.dishes_in(said)
  if not line.any(is_denial) or disputed_in(line) is none { return dishes }

  // In "No, what about eggs?", the "no" isn't to the eggs.
  is_bare_no = topic_in(before) is none and not before.any(is_outright) and not said.any(is_denial)
  if is_bare_no and not dishes.is_empty() { dishes } else { none }
}

fn dig_in(words: [Text]) -> Request {
  days = words.filter_map(word => days_like(word)).first() else return :dig(none)
  if days is [day] { :dig(day) } else { :unclear }
}

pub fn request_in(line: Str) -> Request {
  // A line that asks to take something back never digs, challenges or suggests.
  claim if speaks_of_undoing(vocabulary.command_words(line)) {
    result is not (:dig(_) | :challenge(_) | :suggest(_) | :unfinished(_))
  }

  words = vocabulary.command_words(line)
  label = words.filter_map(word => label_in(word)).first()
  tokens = vocabulary.tokens_in(line)
  is_offer = offers_food(tokens)
  topic = topic_in(tokens)
  if words.is_empty() or says(words, "help") { return :help }
  if speaks_of_undoing(words) {
    return if is_plain_undo(line, words) { :undo } else { :unclear_undo }
  }

  if asks_to_dig(tokens, is_offer) { return dig_in(words) }
  if says(words, "trace") or words is [_] and label is not none { return :trace(label) }
  if has_question(tokens, is_offer) or says(words, "explain") {
    return if topic is some(asked) { :why(asked) } else { :unfinished(:why) }
  }

  suggested = suggestion_in(tokens)
  if tokens.any(is_denial) {
    return if suggested is some(dishes) { suggestion_of(dishes) } else { challenge_in(tokens) }
  }

  if words is [_] and topic is some(named) { return :challenge(named) }
  if says(words, "lecture claims menu repeat") { return :lecture }
  if says(words, "scraps evidence look") { return :scraps }
  if says(words, "diary") { return :diary }
  if vocabulary.gist(line) is "reveal" | "reveal truth" | "truth" | "done" { return :finish }
  if suggested is some(dishes) { suggestion_of(dishes) } else { :unclear }
}

fn says(words: [Text], any_of: Str) -> Bool { any_of.words().any(word => words.has(word)) }
