// Tells what other animals do from what the player does, as in "a crocodile chases me".
import ./spelling
import ./tokens { Token }
import ./vocabulary { Word }
import ./walking

// Words that can follow a food without being something that it does. So can any adverb in -ly.
const asides = vocabulary.word_set(
  "just now again too well first next later last yesterday tonight here there nearby around over "
    + "into inside outside off out away along across through during raw alive fast together each "
    + "right once twice yum mmm thanks ok okay hot cold bank edge floor bed bedtime goodnight zzz"
)

pub fn is_aside(token: Token) -> Bool {
  asides.has(token.text)
    or token.meaning is :unknown(text) and text.size > 4 and text.ends_with("ly")
}

// A word that the game doesn't know counts, since it can't list all that an animal might do.
fn could_be_verb(token: Token) -> Bool {
  token.meaning is :unknown(_) | :eat | :sleep
    or token.text is "want" | "try" | "has" | "dont" | "doesnt" | "didnt" | "wont" | "cant"
}

fn is_link(token: Token) -> Bool {
  token.is_pause()
    or token.text is "when" | "while" | "as" | "so" | "until" | "before" | "after" | "because"
      | "if"
}

fn is_own_kind(token: Token, player: Word?) -> Bool {
  if token.meaning is :unknown(name) and player is some(:unknown(own)) {
    return spelling.is_same_animal(name, own)
  }

  token.meaning == player
}

fn is_victim(words: [Token], at: Int) -> Bool {
  words.get(at)?.text is some("me" | "us") and words.get(at - 1)?.text != "for"
}

// A stretch of a line that has one subject. `link` is the word that joins it on, such as "and".
data Part { link: Token?, words: List<Token> = [] }

// Whether the part so far ends on somebody who isn't being eaten.
fn Part.awaits_verb(self) -> Bool {
  last = @words.last() else return false
  is_somebody = last.meaning is :food(food, :one) and not food.is_plant
    or last.names_other_animal()
    or last.text is "it" | "he" | "she"
  is_somebody and not @words.any(word => word.meaning is :eat)
}

fn parts_of(tokens: [Token]) -> List<Part> {
  var parts = List<Part>(), part = Part { link: none }
  for token in tokens {
    if is_link(token) {
      parts.push(replace(edit part, Part { link: token }))
    } else if token.is_player() {
      parts.push(replace(edit part, Part { link: none, words: [token] }))
    } else if token.text == "leaves" and part.awaits_verb() {
      part.words.push(Token { ..token, meaning: :unknown(token.text) })
    } else {
      part.words.push(token)
    }
  }

  parts.push(part)
  parts
}

// The position of an animal that's doing something: a verb or "me" follows it, and it isn't
// being eaten.
fn Part.doer(self, player: Word?) -> Int? {
  has_amount = @words.first()?.meaning is some(:amount(_))
  animal = try @words.find_where(word => match word.meaning {
    :food(food, _) => not food.is_plant
    // "The spinosaurus" is the player if they are one, but "a spinosaurus" never is.
    :unknown(name) =>
      spelling.is_other_animal(name) and (has_amount or not is_own_kind(word, player))
    else => false
  })

  if @words[..animal].any(word => word.meaning is :eat) { return none }
  var is_after_noun = true
  for at in animal + 1..@words.size {
    word = @words[at]
    if is_aside(word) { continue }
    if is_after_noun and could_be_verb(word) or is_victim(@words, at) { return animal }
    is_after_noun = word.meaning is :food(_, _) | :place(_)
  }

  none
}

// Whether a verb or "I" comes first, as in "see a fish swimming".
fn Part.opens_with_player(self) -> Bool {
  @words.first_where(word => not is_aside(word)) is some(first)
    and (first.is_player() or could_be_verb(first))
}

// Whether the animal is the player, who says "my raptor", or "the raptor" and is one.
fn Part.names_player(self, animal: Int, player: Word?) -> Bool {
  opening = @words[..animal]
  is_own_name = is_own_kind(@words[animal], player) and opening.all(word => word.meaning is :filler)
  (is_own_name or opening.any(word => word.text == "my"))
    and not @words.any(word => word.text is "me" | "us")
}

// Whether the player speaks again, by "I" or by a command after a comma or a period.
fn Part.returns_to_player(self) -> Bool {
  first = @words.first() else return false
  first.is_player() or @link?.text == "," and first.text is "eat" | "go" | "sleep" | "goodnight"
}

// Whether someone else is eating, though no animal is named: "it eats a fish" or "it bit me".
fn Part.is_anothers_meal(self) -> Bool {
  verb = @words.find_last_where(word => word.meaning is :eat) else return false
  @words[0].text is "it" | "they" and not @words.any(word => word.text == "time")
    or is_victim(@words, verb + 1) and not @words[verb..].any(Token.is_food)
}

// Whether a "sleep" that follows might be somebody else's, or be refused along with this part. So
// it might after "they yawn", "the babies yawn", "I watch a frog yawn" or "I won't lie down".
fn Part.casts_doubt(self, player: Word?) -> Bool {
  first = @words.first() else return false
  has_article = first.text is "the" | "my" | "some" or first.meaning is :amount(_)
  first.text is "he" | "she" | "they"
    or first.text == "it" and @words.get(1)?.text != "is"
    or has_article and @words.count(word => word.meaning is :unknown(_) and not is_aside(word)) > 1
    or @words.any(word => word.text is "dont" | "didnt" | "wont" | "cant" | "never")
    or @doer(player) is not none
}

// Whether the part tells of prey, or of somebody whose name the game doesn't know: "Mom yawned".
fn Part.tells_of_another(self) -> Bool {
  if @words.any(word => word.meaning is :inside) { return true }
  [name, verb, ..] = @words else return false
  is_name = name.meaning is :unknown(_) and not is_aside(name) and not walking.is_walking_word(name)
  is_name and could_be_verb(verb) and not is_aside(verb)
}

// With eating and walking, these are the verbs after which "and sleep" is one more thing to do.
const deeds =
  vocabulary.word_set("find found close closed drink hide roar lie lay curl curled settle snuggle")

fn is_deed(token: Token) -> Bool {
  token.meaning is :eat or walking.is_walking_word(token) or deeds.has(token.text)
}

// What an "and" adds one more of: "I eat figs and", "I need figs and" or "I love to swim and".
type Listing = deeds | things | wishes

// What's being listed once this part has been said.
fn Part.listing(self, before: Listing) -> Listing {
  at = @words.find_where(word => {
    not word.is_player() and not is_aside(word) and word.text is not "will" | "am" | "gonna"
  }) else return before

  (verb, rest) = (@words[at], @words[at + 1..])
  if before is :wishes or rest.is_empty() { return before }
  if is_deed(verb) {
    return if verb.text.ends_with("ing") { before } else { :deeds }
  }

  if verb.meaning is not :unknown(_) | :negation and verb.text != "like" { return before }
  if rest is [to, wish, ..] and to.text == "to" and could_be_verb(wish) { return :wishes }
  if rest.all(word => word.meaning is :filler or is_aside(word)) { before } else { :things }
}

// Whether the part is one more thing or wish in a list. After a comma it may be a new command, so
// there the list has to go on, as in "I love figs, sleep and rain".
fn Part.is_listed(self, listing: Listing, next: Part?) -> Bool {
  goes_on = next is some(after)
    and after.link?.text is some("and" | ",")
    and not after.words.is_empty()
    and not after.returns_to_player()
  is_joined = @link?.text == "and" or @link?.text == "," and goes_on
  is_thing = @words.first() is some(first) and (first.meaning is :sleep or first.text == "to")
  is_joined and (listing is :wishes or listing is :things and is_thing)
}

// Like "beside", this has the foods after it only seen. It has no text, so that no rule which goes
// by a word's spelling can match it, as the one that makes a landmark of a place after "near"
// would.
const scenery_mark = Token { text: "", meaning: :nearby }

fn Part.make_scenery(edit self) {
  if @words.find_where(Token.is_food) is some(first) { @words.insert(first, scenery_mark) }
}

fn Part.give_away(edit self) {
  @make_scenery()
  for edit word in @words {
    if word.meaning is :eat | :sleep { word.meaning = :unknown(word.text) }
  }
}

// Takes away any sleep that's only in a list, and any that may not be the player's until they say
// "I", give a command or eat.
fn give_away_doubtful_sleep(edit parts: [Part], player: Word?) {
  var is_doubtful = false, has_told_of_another = false, listing = Listing.deeds
  for at in 0..parts.size {
    is_listed = parts[at].is_listed(listing, parts.get(at + 1))
    edit part = parts[at]
    first = copy part.words.first() else continue
    if part.returns_to_player() or first.meaning is :eat and first.text != "have" {
      is_doubtful = false
      has_told_of_another = false
    }

    // "I eat a raptor that yawned and fell asleep"
    is_anothers = has_told_of_another and first.text is "slept" | "fell" | "went" | "took" | "goes"
    if (is_doubtful or is_anothers or is_listed)
        and part.words.any(word => word.meaning is :sleep) {
      part.give_away()
    }

    if part.casts_doubt(player) { is_doubtful = true }
    if part.tells_of_another() { has_told_of_another = true }
    listing =
      part.listing(if part.returns_to_player() and not is_listed { :deeds } else { listing })
  }
}

// Returns the line with an animal that's doing something turned into scenery, and with its eating
// and sleeping no longer the player's. `player` is the word for the player's own kind.
pub fn set_others_apart(tokens: [Token], player: Word?) -> List<Token> {
  var parts = parts_of(tokens), is_animals_turn = false
  give_away_doubtful_sleep(edit parts, player)
  var list_start: Int? = 0  // It's none in a list that the player has begun to eat.
  for at in 0..parts.size {
    part = parts[at]
    if is_animals_turn and part.returns_to_player() {
      is_animals_turn = false
      parts[at].link = Token { text: ",", meaning: :pause }
    }

    if part.link?.text is not (none | some("and" | ",")) { list_start = at }
    var is_animals = is_animals_turn
    if part.doer(player) is some(animal) {
      if part.names_player(animal, player) {
        is_animals = not part.words.any(word => word.meaning is :eat)
      } else {
        is_animals = true
        if not part.opens_with_player() { is_animals_turn = true }
      }

      // In "a crocodile and a raptor chase me", the verb is the whole list's.
      if part.link?.text == "and" and list_start is some(start) {
        for edit earlier in parts[start..at] { earlier.make_scenery() }
        list_start = at
      }
    }

    if is_animals or part.is_anothers_meal() {
      parts[at].give_away()
    } else if part.words.any(word => word.meaning is :eat | :mealtime) {
      list_start = none
    }
  }

  parts.flat_map(part => if part.link is some(link) { [link] + part.words } else { part.words })
}
