// Works out what the player asks for at the museum.
import ./answers { Unfinished }
import ./digestion { Day }
import ./evidence { Label }
import ./requests/denials { disputed_in, is_denial }
import ./requests/digging { asks_to_dig, days_like }
import ./requests/favorites { love_in }
import ./requests/lines { Line }
import ./requests/questions { has_question, offers_food }
import ./requests/suggesting { suggestion_in }
import ./requests/topics { Topic, label_in, topic_in }
import ./requests/undoing { is_plain_undo, speaks_of_undoing }
import ./splitting
import ./world { Food }

pub type Request =
  | dig(Day?)
  | why(Topic)
  | challenge(Topic)
  | suggest(List<Food>)
  | unfinished(Unfinished)
  | undo
  | unclear_undo
  | trace(Label?)
  | lecture
  | scraps
  | diary
  | finish
  | help
  | unclear

fn challenge_in(line: Line) -> Request {
  match disputed_in(line.tokens) {
    some(:food(food)) if love_in(line.tokens).foods.has(food) => :challenge(:favorite(food))
    some(topic) => :challenge(topic)
    none => :unfinished(if love_in(line.tokens).is_denied { :favorite } else { :challenge })
  }
}

fn dig_in(line: Line) -> Request {
  days = line.words.filter_map(word => days_like(word)).first() else return :dig(none)
  if days is [day] { :dig(day) } else { :unclear }
}

// The page that the line asks to see. The last page ends the game, so it needs a line to itself.
fn page_in(line: Line) -> Request? {
  if line.says("lecture claims menu repeat") { return :lecture }
  if line.says("scraps evidence look") { return :scraps }
  if line.says("diary") { return :diary }
  if line.gist() is "reveal" | "reveal truth" | "truth" | "done" { :finish } else { none }
}

// A line may have the words of several requests, and means the first that fits.
pub fn request_in(text: Str) -> Request {
  // A line that asks to take something back never digs, challenges or suggests.
  claim if speaks_of_undoing(splitting.command_words(text)) {
    result is not (:dig(_) | :challenge(_) | :suggest(_) | :unfinished(_))
  }

  line = Line(text)

  // HELP changes nothing, so it's the safe reading of any line that has it.
  if line.words.is_empty() or line.says("help") { return :help }

  // "Undo the dig" names a request only to regret it.
  if speaks_of_undoing(line.words) {
    return if is_plain_undo(line) { :undo } else { :unclear_undo }
  }

  // A command counts over the talk around it, as in "Why? Dig again" or "No, trace A1".
  is_offer = offers_food(line.tokens)
  if asks_to_dig(line, is_offer) { return dig_in(line) }
  if line.says("trace") {
    return :trace(line.words.filter_map(word => label_in(word)).first())
  }

  // One word that only names something is short for a command.
  if line.words is [_] and topic_in(line.tokens) is some(topic) {
    return if topic is :scrap(label) { :trace(label) } else { :challenge(topic) }
  }

  // A question may have a denial or a cue in it: "why not fish?", "why do you say I ate fish?"
  if has_question(line.tokens, is_offer) or line.says("explain") {
    return if topic_in(line.tokens) is some(topic) { :why(topic) } else { :unfinished(:why) }
  }

  // "What about the scraps?" has a cue, but asks for a page. "Your menu is wrong" asks for none.
  has_denial = line.tokens.any(is_denial)
  if not has_denial and page_in(line) is some(page) { return page }

  // A denial may only lead up to a suggestion, as in "No, I ate eggs", so a challenge comes last.
  if suggestion_in(line.tokens) is some(dishes) {
    return if dishes.is_empty() { :unfinished(:suggestion) } else { :suggest(dishes) }
  }

  if has_denial { challenge_in(line) } else { :unclear }
}
