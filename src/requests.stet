// Works out what the player asks for at the museum.
import ./digestion { Day }
import ./evidence { Label }
import ./remarks
import ./vocabulary
import ./world { Food, Place }

// A claim may be picked out by its number, its scrap or what it's about.
pub type Topic = number(Int) | scrap(Label) | food(Food) | place(Place)

pub type Request =
  | dig(Day?)
  | why(Topic?)
  | challenge(Topic?)
  | trace(Label?)
  | lecture
  | scraps
  | diary
  | finish
  | help
  | unclear

// Reads a tag such as "b2".
fn label_in(word: Str) -> Label? {
  fossil = try remarks.letters.lower_ascii().find(try word.get(0))
  number = try word[1..].to_int()
  Label { fossil, scrap: try Size.of(number - 1) }
}

fn topic_in(line: Str) -> Topic? {
  for word in vocabulary.split(line) {
    if word.to_int() is some(number) { return :number(number) }
    if label_in(word) is some(label) { return :scrap(label) }
  }

  for word in vocabulary.words_in(line) {
    if word is :food(food, _) { return :food(food) }
    if word is :place(place) { return :place(place) }
  }

  none
}

pub fn request_in(line: Str) -> Request {
  words = vocabulary.command_words(line)
  label = words.filter_map(word => label_in(word)).first()
  topic = topic_in(line)
  if words.is_empty() or says(words, "help") { return :help }
  if says(words, "dig") or words is ["another", ..] {
    return :dig(words.filter_map(word => Day.from_name(word)).first())
  }

  if says(words, "trace") or words is [_] and label is not none { return :trace(label) }
  if says(words, "why how explain") { return :why(topic) }
  if says(words, "challenge wrong no not never didnt prove") or words is [_] and topic is not none {
    return :challenge(topic)
  }

  if says(words, "lecture claims menu repeat") { return :lecture }
  if says(words, "scraps evidence look") { return :scraps }
  if says(words, "diary") { return :diary }
  if vocabulary.gist(line) is "reveal" | "reveal truth" | "truth" | "done" { return :finish }
  :unclear
}

fn says(words: [Text], any_of: Str) -> Bool { any_of.words().any(word => words.has(word)) }
