// Works out what the player asks for at the museum.
import ./digestion { Day }
import ./evidence { Label }
import ./remarks
import ./vocabulary { Token }
import ./world { Food, Place }

// A claim may be picked out by its number, its scrap or what it's about.
pub type Topic = number(Int) | scrap(Label) | food(Food) | favorite(Food) | place(Place)

pub type Request =
  | dig(Day?)
  | why(Topic?)
  | challenge(Topic?)
  | trace(Label?)
  | lecture
  | scraps
  | diary
  | finish
  | help
  | unclear

// Reads a tag such as "b2".
fn label_in(word: Str) -> Label? {
  fossil = try remarks.letters.lower_ascii().find(try word.get(0))
  number = try word[1..].to_int()
  Label { fossil, scrap: try Size.of(number - 1) }
}

// The first thing that's named. In "3 fish" and "sea snails", that's the food.
fn topic_in(tokens: [Token]) -> Topic? {
  for at, token in tokens {
    next = tokens[at + 1..].first_where(later => later.meaning is not :filler)
    is_before_food = next?.meaning is some(:food(_, _))
    is_after_cue = tokens.get(at - 1)?.text is some("challenge" | "why" | "claim" | "number")
    if token.text.to_int() is some(number) and (is_after_cue or not is_before_food) {
      return :number(number)
    }

    if label_in(token.text) is some(label) { return :scrap(label) }
    if token.meaning is :food(food, _) { return :food(food) }
    if token.meaning is :place(place) and not is_before_food { return :place(place) }
  }

  none
}

const denials = "challenge wrong no not never didnt prove"

fn is_denial(token: Token) -> Bool { denials.words().has(token.text) }

// What's denied: the fish in "I ate eggs, not fish", and nothing in "No, I ate eggs".
fn disputed_in(tokens: [Token]) -> Topic? {
  for clause in tokens.split_where(token => token.meaning is :pause) {
    command = clause.find_where(token => token.text == "challenge")
    denial = (command else clause.find_last_where(is_denial)) else continue
    is_retort = clause[denial].text is "no" | "wrong" and clause.get(denial + 1)?.text == "i"
    if is_retort { continue }
    if (topic_in(clause[denial..]) else topic_in(clause)) is some(topic) { return topic }
  }

  // "Fish? Never!" and "It ate fish? Prove it!" name it in a clause of its own.
  is_outright = tokens.any(token => token.text is "challenge" | "prove")
  may_own_to_it = tokens.any(token => token.text == "i" or token.meaning is :eat)
  if is_outright or not may_own_to_it { topic_in(tokens) } else { none }
}

// Whether "love" or "loved" leads up to the food. It carries on over a "not", as in "I loved eggs,
// not figs".
fn is_loved(food: Food, tokens: [Token]) -> Bool {
  var is_loving = false
  for clause in tokens.split_where(token => token.meaning is :pause) {
    if clause.first() is some(first) and first.text != "not" { is_loving = false }
    for token in clause {
      if token.text is "love" | "loved" { is_loving = true }
      if token.text is "i" | "ate" | "challenge" { is_loving = false }
      if is_loving and token.meaning is :food(named, _) and named == food { return true }
    }
  }

  false
}

fn challenged_in(tokens: [Token]) -> Topic? {
  topic = disputed_in(tokens)
  if topic is some(:food(food)) and is_loved(food, tokens) { :favorite(food) } else { topic }
}

// "No, dig" does, but "don't dig" and "how do I dig" don't.
fn asks_to_dig(tokens: [Token]) -> Bool {
  tokens.first()?.text == "another"
    or tokens.split_where(token => token.meaning is :pause).any(clause => {
      clause.find_where(token => token.text == "dig") is some(at)
        and not clause[..at].any(token => token.meaning is :negation or token.text is "why" | "how")
    })
}

// The days that a word could be short for, or a slip for. It's none if it's nothing like a day.
fn days_like(word: Str) -> List<Day>? {
  close = Day.all.filter(day => {
    word.size >= 3 and day.name.starts_with(word)
      or vocabulary.slips_from(day.name, word) is not none
  })

  if not close.is_empty() { return close }
  if not word.trim_suffix("s").ends_with("day") or word.size <= 4 { return none }
  Day.all.filter(day => day.name[0] == word[0])
}

fn dig_in(words: [Text]) -> Request {
  days = words.filter_map(word => days_like(word)).first() else return :dig(none)
  if days is [day] { :dig(day) } else { :unclear }
}

pub fn request_in(line: Str) -> Request {
  words = vocabulary.command_words(line)
  label = words.filter_map(word => label_in(word)).first()
  tokens = vocabulary.tokens_in(line)
  topic = topic_in(tokens)
  if words.is_empty() or says(words, "help") { return :help }
  if asks_to_dig(tokens) { return dig_in(words) }
  if says(words, "trace") or words is [_] and label is not none { return :trace(label) }
  if says(words, "why how explain") { return :why(topic) }
  if says(words, denials) { return :challenge(challenged_in(tokens)) }
  if words is [_] and topic is not none { return :challenge(topic) }
  if says(words, "lecture claims menu repeat") { return :lecture }
  if says(words, "scraps evidence look") { return :scraps }
  if says(words, "diary") { return :diary }
  if vocabulary.gist(line) is "reveal" | "reveal truth" | "truth" | "done" { return :finish }
  :unclear
}

fn says(words: [Text], any_of: Str) -> Bool { any_of.words().any(word => words.has(word)) }
