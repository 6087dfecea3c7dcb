// Works out what the animal does from a line such as "stomp to the river and eat 3 fish".
import ./bedtime
import ./bellies
import ./subjects
import ./vocabulary { Amount, Token, Word }
import ./walking { Walk }
import ./world { Food, Place }

// `swallowed` is what the player says was inside the dish, outermost first.
pub data Order { dish: Food, amount: Amount = :one, swallowed: List<Food> = [] }

pub type Action =
  | go(Place)
  | eat(Order)
  | spot(Order)        // The food was mentioned, but not as a meal.
  | crave(Text)        // It's a food from our own time.
  | search_for(Text?)  // The player wants to eat, but named no food that the game knows.
  | sleep

// `is_eating` carries a verb from one clause to the next, as in "watch a frog and a fish".
type Reader { actions: List<Action> = [], is_eating: Bool = true, in_sight: Order? = none }

// Whether the clause opens with a verb of the player's own, as in "tickle a turtle".
fn has_other_verb(clause: [Word]) -> Bool {
  opening = clause.filter(word => word is not :filler)
  opening.size > 1 and opening[0] is :unknown(_)
}

fn is_food(word: Word) -> Bool { word is :food(_, _) | :modern_food(_) }

// Reads the foods that follow a verb.
fn Reader.read_foods(edit self, words: [Word]) {
  var amount: Amount? = none, is_meal = @is_eating, is_inside = false
  for at, word in words {
    match word {
      :amount(said) => amount = said
      :negation | :nearby => {
        is_meal = false
        is_inside = false
      }
      :inside => is_inside = is_inside or words[..at].any(is_food)
      :modern_food(name) => if is_meal { @actions.push(:crave(name)) }
      :food(dish, usual) => {
        // In "turtle eggs" and "fig leaves", the first word only describes the second.
        if words.get(at + 1) is some(:food(:egg | :leaf, _)) and usual is :one { continue }
        if is_inside and edit @actions.last() is some(:eat(order) | :spot(order)) {
          order.swallowed.push(dish)
        } else {
          order = Order { dish, amount: amount else usual }
          @actions.push(if is_meal { :eat(order) } else { :spot(order) })
        }

        amount = none
      }
      else => {}
    }
  }
}

// Reads an "eat" with no food after it, as in "find a fish and eat it".
fn Reader.read_bare_eat(edit self, rest: [Word]) {
  strange = rest.filter_map(word => if word is :unknown(text) { some(text) } else { none }).last()
  if @actions.last() is some(:spot(order)) and not rest.any(word => word is :amount(_)) {
    @actions[@actions.size - 1] = :eat(order)
  } else if @actions.is_empty() and strange is none and @in_sight is some(order) {
    @actions.push(:eat(order))
  } else if strange is not none or @actions.last() is not some(:eat(_)) {
    @actions.push(:search_for(strange))
  }
}

fn Reader.read_clause(edit self, tokens: [Token]) {
  clause = tokens.map(token => token.meaning)

  // Nothing after a "not" is done.
  meant = clause[..clause.find(:negation) else clause.size]

  // In "a fish that ate a snail", the verb is the fish's.
  carrier = clause.find_where(is_food) else clause.size
  own_words = clause[..carrier + (clause[carrier..].find(:inside) else clause.size - carrier)]
  if own_words.find(:eat) is some(verb) {
    @is_eating = verb < meant.size
    if clause[verb..].any(is_food) {
      @read_foods(clause[verb..])
    } else {
      // "Have a nap" asks for no food, but "eat it in bed" does.
      says_it = tokens.get(verb + 1)?.text is some("it" | "them")
      wants_food = @is_eating and (says_it or not clause.has(:sleep))
      @is_eating = false
      @read_foods(clause[..verb])
      if wants_food { @read_bare_eat(clause[verb..]) }
      @is_eating = verb < meant.size
    }
  } else {
    if has_other_verb(clause) { @is_eating = false }
    if clause.has(:mealtime) { @is_eating = true }
    @read_foods(clause)
    if @is_eating and clause is [:amount(_), :unknown(name)] { @actions.push(:search_for(name)) }
  }
}

// `in_sight` is a food that the line before ended on without eating, which "eat it" would mean.
// `player` is the word for the player's own kind of animal.
pub fn actions_in(line: Str, in_sight: Order? = none, player: Word? = none) -> List<Action> {
  tokens = subjects.set_others_apart(bellies.reword(vocabulary.tokens_in(line)), player)
  var reader = Reader { in_sight }, walk = Walk(tokens), start = 0
  for clause in tokens.split_where(token => token.meaning is :pause) {
    rest = tokens[start + clause.size..]
    start += clause.size + 1
    if walk.destination(clause) is some(place) { reader.actions.push(:go(place)) }
    reader.read_clause(clause)
    if bedtime.is_said_in(clause) and not bedtime.is_taken_back(clause, rest) {
      reader.actions.push(:sleep)
    }
  }

  reader.actions
}
