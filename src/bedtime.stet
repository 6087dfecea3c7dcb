// Tells going to sleep from a mention of it. When in doubt, the day goes on.
import ./tokens { Token }
import ./vocabulary
import ./walking

// With a word for the player, these may open the phrase, as in "now I will sleep".
const openers = vocabulary.word_set("am will now just ok okay please finally")

// With places and words for walking, these are all that may lead up to the word for sleep.
const lead_words = vocabulary.word_set(
  "before time want gonna decide take taking took have having get fall fell falling lie lay "
    + "curl settle snuggle drift back off down up straight home nest tree to into for in on by near "
    + "under the fast sound"
)

// And so may these, as in "a nice long nap".
const modifiers = vocabulary.word_set("a my some little quick short long nice good big cozy")

// One of these has to follow the word for sleep, if anything does.
const manner_words = vocabulary.word_set(
  "now again please early well tight soundly happily here there more some all everyone in on at by "
    + "near under beside next inside with without instead like until till for"
)

fn may_open(token: Token) -> Bool { token.is_player() or openers.has(token.text) }

fn may_lead(token: Token) -> Bool {
  lead_words.has(token.text)
    or modifiers.has(token.text)
    or walking.is_walking_word(token)
    or token.meaning is :place(_)
}

// Whether the word for sleep is something that's done, given the words that lead up to it.
fn is_done(word: Str, lead: [Token]) -> Bool {
  last = lead.last_where(token => token.text != "my")?.text
  verb = lead.last_where(token => not modifiers.has(token.text))?.text
  match word {
    "sleep" | "nap" | "snooze" => lead.is_empty()
      or verb is some("to" | "for" | "before" | "go" | "want" | "get")
      or verb is some("take" | "taking" | "took" | "have" | "having")
    "bed" | "bedtime" => lead.is_empty() or last is some("to" | "into" | "for" | "before")
    "asleep" => lead.any(token => token.text is "fall" | "fell" | "falling")
    "slept" | "goodnight" | "zzz" => lead.is_empty()
    else => false
  }
}

// Whether what follows the word for sleep only says where or how.
fn says_where_or_how(rest: [Token]) -> Bool {
  next = rest.first() else return true
  is_after_meal = next.text == "after" and rest.any(Token.is_food)
  (manner_words.has(next.text) or is_after_meal or next.text == "time" and rest.size == 1)
    and not rest.any(
      token => token.text is "is" | "was" | "later" | "last" | "tomorrow" | "yesterday" | "?"
    )
}

fn is_going_to_sleep(phrase: [Token]) -> Bool {
  at = phrase.find_where(token => token.meaning is :sleep) else return false
  (word, rest) = (phrase[at].text[..], phrase[at + 1..])

  // "It's time for bed" is about me, but "it's going to bed" isn't.
  is_about_time = phrase.any(token => token.text is "time" | "bedtime")
  lead = phrase[..at].filter(
    token => not (may_open(token) or is_about_time and token.text is "it" | "is" | "its")
  )
  has_subject = lead.first()?.text is some("the" | "a" | "my" | "some")

  // "I slept in a cave" is about last night, and "bed by the river" is about a bed.
  stands_alone = word is "slept" | "bed" and lead.is_empty()
  lead.all(may_lead)
    and not has_subject
    and is_done(word, lead)
    and if stands_alone {
      rest.all(token => token.text is "time" | "now")
    } else {
      says_where_or_how(rest)
    }
}

// Whether the clause says that the player goes to sleep. It can say so at its start, after "so", or
// with "before" once they've eaten or walked: "eat a fish before bed".
fn is_said_in(clause: [Token]) -> Bool {
  var start = 0, may_count = true, has_acted = false
  for at, token in clause {
    if token.text is "so" | "before" | "because" {
      if may_count and is_going_to_sleep(clause[start..at]) { return true }
      if clause[start..at].any(word => word.meaning is :negation) { return false }
      start = if token.text == "before" { at } else { at + 1 }
      may_count = token.text == "so" or token.text == "before" and has_acted
    }

    // "I want to eat before bed" names no meal, and is only a plan.
    is_meal = token.meaning is :eat and clause.get(at + 1)?.text != "before"
    if is_meal or token.meaning is :food(_, _) | :place(_) { has_acted = true }
  }

  may_count and is_going_to_sleep(clause[start..])
}

// The pauses that come next, and the clause after them.
fn next_clause(rest: [Token]) -> ([Token], [Token]) {
  gap = rest.find_where(token => not token.is_pause()) else rest.size
  after = rest[gap..]
  (rest[..gap], after[..after.find_where(Token.is_pause) else after.size])
}

fn starts_with_so_i(clause: [Token]) -> Bool {
  clause is [so, subject, ..] and so.text == "so" and vocabulary.says_i(subject.text)
}

// What the rest of the line does to a clause's sleep.
type Fate =
  | stands
  | taken_back  // "I want to sleep but I'm hungry", or "sleep and figs are the best"
  | put_off     // "It's bedtime so I go to the cave to sleep", where the night is spent in the cave

fn fate_of(clause: [Token], rest: [Token]) -> Fate {
  var left = rest
  loop {
    (joints, next) = next_clause(left)
    if next.is_empty() { return :stands }
    if joints.any(token => token.text == "but") { return :taken_back }
    if not starts_with_so_i(next) {
      is_subject = joints.any(token => token.text == "and")
        and next.any(token => token.text == "are")
        and not clause.any(token => token.text == "i")
      return if is_subject { :taken_back } else { :stands }
    }

    if is_said_in(next) { return :put_off }

    // Past any other "so I", a "but" still counts.
    left = left[joints.size + next.size..]
  }
}

// Whether the player goes to sleep at this clause. A sleep that's put off is only the reason for a
// later one. Any other repeats are all reported, and Life.follow makes one night of them.
pub fn sleeps_at(clause: [Token], rest: [Token]) -> Bool {
  is_said_in(clause) and fate_of(clause, rest) is :stands
}
