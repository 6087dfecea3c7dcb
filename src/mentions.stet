// Makes one meal of a food that's named twice, as in "I catch a fish and eat the fish".
import ./actions { Action, Order }
import ./tokens { Token }
import ./world { Food }

// How near a food has come to being eaten. Any but the first is a meal if the line goes no further.
pub type Progress = seen | planned | wanted | hunted | caught | eaten

// A plan, which is "I want to eat a fish", may come before the other steps or after them.
fn leads_to(earlier: Progress, later: Progress) -> Bool {
  Int(earlier) < Int(later) or later is :planned and earlier is :wanted | :hunted | :caught
}

// How the food of one action was spoken of.
pub data Mention {
  progress: Progress,
  is_another: Bool = false,
  has_amount: Bool = false,
  is_finished: Bool = false,  // An "eat it" has followed.
}

// An action as the line tells it. It has no mention if it has no food, or one that's refused.
pub data Entry { action: Action, mention: Mention? = none }

// How far the word for eating at `verb` takes its food.
pub fn progress_of(tokens: [Token], verb: Int) -> Progress {
  if tokens[..verb].last_items(2) is [want, to] and want.text == "want" and to.text == "to" {
    return :planned
  }

  match tokens[verb].text {
    "want" => :wanted
    "hunt" | "hunts" | "hunted" => :hunted
    "catch" | "catches" | "caught" | "steal" | "stole" => :caught
    else => :eaten
  }
}

pub fn says_another(token: Token) -> Bool {
  token.text is "another" | "more" | "other" | "second" | "different"
}

// The mention once a verb with no food of its own, such as "eat it", has come back to it. What was
// only in view is now caught, and once it's eaten no later meal can be that one.
pub fn Mention.followed_by(self, verb: Progress) -> Mention {
  Mention {
    ..self,
    progress: if @progress is :seen { :caught } else { @progress },
    is_finished: @is_finished or verb is :eaten,
  }
}

// The meal keeps the helping and the belly that it was given earlier, unless it has its own.
fn carry_over(earlier: Order, edit meal: Order, mention: Mention) {
  if not mention.has_amount and earlier.amount is not :one { meal.amount = earlier.amount }
  if meal.swallowed.is_empty() { meal.swallowed = earlier.swallowed }
}

// Each meal replaces that day's last mention of its food at each step that leads up to it.
pub fn merge(take entries: List<Entry>) -> List<Action> {
  var waiting = Map<(Food, Progress), List<(Int, Order)>>(), replaced = Set<Int>()
  for at, edit entry in entries {
    if entry.action is :sleep { waiting.clear() }
    mention = entry.mention else continue
    if edit entry.action is :eat(meal) and not mention.is_another {
      for progress in Progress.all.filter(earlier => leads_to(earlier, mention.progress)) {
        (position, earlier) = waiting.get_or_insert((meal.dish, progress), []).pop() else continue
        carry_over(earlier, edit meal, mention)
        replaced.add(position)
      }
    }

    if entry.action is :eat(order) | :spot(order) and not mention.is_finished {
      waiting.get_or_insert((order.dish, mention.progress), []).push((at, order))
    }
  }

  var merged = List<Action>()
  for at, entry in entries {
    if not replaced.has(at) { merged.push(entry.action) }
  }

  merged
}
