// Works out what the animal does from a line such as "stomp to the river and eat 3 fish".
import ./actions { Action, Order }
import ./bedtime
import ./bellies
import ./mentions { Entry, Mention, Progress }
import ./pronouns
import ./splitting
import ./subjects
import ./tokens { Token, clauses_of }
import ./vocabulary { Amount, Word }
import ./walking { Walk }
import ./world { Food }

// Reads a line one clause at a time.
type Reader {
  entries: List<Entry> = [],
  // These two tell of the last verb, which carries on, as in "watch a frog and a fish".
  is_eating: Bool = true,
  progress: Progress = :eaten,
  in_sight: Order? = none,              // The line before ended on this food without eating it.
  is_after_other_animal: Bool = false,  // The last name was of an animal that's no food.
}

fn Reader.add(edit self, take action: Action, mention: Mention? = none) {
  @entries.push(Entry { action, mention })
}

// Whether the clause opens with a verb of the player's own, as in "tickle a turtle". A word by
// itself may be one more in a list of meals, unless it's a cry such as "Look!"
fn has_other_verb(clause: [Token]) -> Bool {
  match clause.filter(token => token.meaning is not :filler) {
    [cry] => cry.text is "look" | "help" | "run" | "wow" | "hello" | "hi" | "oh"
    [verb, _, ..] => verb.meaning is :unknown(_)
    [] => false
  }
}

// Whether the words talk about a food, and don't just list it: "I'm a raptor" or "sleep on a fern".
fn is_remark(words: [Token]) -> Bool {
  food = words.find_where(token => token.is_food_of_any_age()) else return false
  words[..food].any(token => token.text == "im" or token.meaning is :sleep)
    or words is [its, article, ..]
      and its.text == "its"
      and article.text is "a" | "an" | "some" | "the"
    or words.any(token => token.text is "is" | "are" | "was" | "were")
}

// Reads a run of foods. With `are_meals`, they're eaten until a "not" or a "near" comes.
// `has_negation` is about their whole clause.
fn Reader.read_foods(edit self, tokens: [Token], are_meals: Bool, has_negation: Bool) {
  words = tokens.map(token => token.meaning)
  var amount: Amount? = none, is_meal = are_meals, is_inside = false, is_another = false
  for at, word in words {
    if mentions.says_another(tokens[at]) { is_another = true }
    match word {
      :eat => if at > 0 and not is_inside { @progress = mentions.progress_of(tokens, at) }
      :amount(said) => amount = said
      :negation | :nearby => {
        is_meal = false
        is_inside = false
      }
      :inside => is_inside = is_inside or tokens[..at].any(Token.is_food_of_any_age)
      :modern_food(name) => if is_meal { @add(:crave(name)) }
      :food(dish, usual) => {
        // In "turtle eggs" and "fig leaves", the first word only describes the second.
        part: Food = if dish.is_plant { :leaf } else { :egg }
        if words.get(at + 1) is some(:food(next, _)) and next == part and usual is :one { continue }
        if is_inside
            and edit @entries.last() is some(Entry { action: :eat(order) | :spot(order), .. }) {
          order.swallowed.push(dish)
        } else {
          order = Order { dish, amount: amount else usual }
          mention = Mention { progress: @progress, is_another, has_amount: amount is not none }
          if is_meal {
            @add(:eat(order), mention)
          } else if has_negation {
            @add(:spot(order))
          } else {
            @add(:spot(order), Mention { ..mention, progress: :seen })
          }
        }

        amount = none
        is_another = false
        if tokens.get(at + 1)?.text == "with" { is_inside = false }
      }
      else => {}
    }
  }
}

fn says_it(eating: [Token]) -> Bool { eating.get(1)?.text is some("it" | "them") }

// What's asked for in place of a food: "rocks" in "eat rocks quickly".
fn strange_dish(eating: [Token]) -> Text? {
  if says_it(eating) { return none }
  for at in reverse 1..eating.size {
    (before, token) = (eating[at - 1], eating[at])
    has_article = before.text == "the" or before.meaning is :amount(_)
    if token.meaning is :unknown(name) and (has_article or not subjects.is_aside(token)) {
      return name
    }
  }

  none
}

// Whether "it" would now mean an animal.
fn Reader.has_animal_in_view(self) -> Bool {
  if @is_after_other_animal { return true }
  last = @entries.last() else return @in_sight is some(order) and order.dish.is_animal()
  last.action is :spot(order) | :eat(order) and order.dish.is_animal()
}

// The food that "it" would now mean, and how that was spoken of. If it has an entry on this line,
// that's removed, so that the meal can take its place.
fn Reader.take_food_in_view(edit self) -> (Order, Mention)? {
  only_seen = Mention { progress: :seen }
  if @entries.is_empty() { return (try @in_sight, only_seen) }
  if @entries.last()?.action is not some(:spot(_) | :eat(_)) { return none }
  Entry { action, mention } = try @entries.pop()
  match take action {
    :spot(order) | :eat(order) => (order, mention else only_seen)
    else => none
  }
}

// Reads an "eat" with no food after it, as in "find a fish and eat it".
fn Reader.read_bare_eat(edit self, eating: [Token]) {
  if strange_dish(eating) is some(name) {
    @add(:search_for(name))
    return
  }

  match @take_food_in_view() {
    some((order, mention)) => @add(:eat(order), mention.followed_by(@progress))
    none => @add(:search_for(none))
  }
}

fn Reader.read_clause(edit self, tokens: [Token]) {
  clause = tokens.map(token => token.meaning)
  if tokens.last_where(Token.is_food_or_animal) is some(name) {
    @is_after_other_animal = name.names_other_animal()
  }

  // Nothing after a "not" is done.
  meant = clause[..clause.find(:negation) else clause.size]
  has_negation = meant.size < clause.size

  // In "a fish that ate a snail", the verb is the fish's.
  carrier = tokens.find_where(Token.is_food_of_any_age) else clause.size
  own_words = clause[..carrier + (clause[carrier..].find(:inside) else clause.size - carrier)]
  if own_words.find(:eat) is some(verb) {
    @is_eating = verb < meant.size
    @progress = mentions.progress_of(tokens, verb)
    if tokens[verb..].any(Token.is_food_of_any_age) {
      @read_foods(tokens[verb..], are_meals: @is_eating, has_negation)
    } else {
      // In "find a fig to eat", the fig comes into view before it's eaten.
      @read_foods(tokens[..verb], are_meals: false, has_negation)

      // "Have a nap" asks for no food, but "eat it in bed" does.
      wants_food = @is_eating and (says_it(tokens[verb..]) or not clause.has(:sleep))
      if wants_food { @read_bare_eat(tokens[verb..]) }
    }
  } else {
    if has_other_verb(tokens) or is_remark(tokens[..own_words.size]) { @is_eating = false }
    if clause.has(:mealtime) { @is_eating = true }
    @read_foods(tokens, are_meals: @is_eating, has_negation)
    if @is_eating and clause is [:amount(_), :unknown(name)] { @add(:search_for(name)) }
  }
}

// `in_sight` is a food that the line before ended on without eating, which "eat it" would mean.
// `player` is the word for the player's own kind of animal.
pub fn actions_in(line: Str, in_sight: Order? = none, player: Word? = none) -> List<Action> {
  actions_of(splitting.tokens_in(line), in_sight, player)
}

// The dishes that these words would have the player eat, without what was inside them.
pub fn dishes_eaten_in(typed: [Token]) -> List<Food> {
  actions_of(typed, in_sight: none, player: none).filter_map(action => {
    :eat(order) = action else return none
    order.dish
  })
}

fn actions_of(typed: [Token], in_sight: Order?, player: Word?) -> List<Action> {
  tokens = subjects.set_others_apart(bellies.reword(typed), player)
  var reader = Reader { in_sight }, walk = Walk(tokens), start = 0
  for said in clauses_of(tokens) {
    rest = tokens[start + said.size..]
    start += said.size + 1
    clause = pronouns.reword(said, reader.has_animal_in_view())
    if walk.destination(clause) is some(place) { reader.add(:go(place)) }
    reader.read_clause(clause)
    if bedtime.sleeps_at(clause, rest) { reader.add(:sleep) }
  }

  mentions.merge(reader.entries)
}
