// Helpers for tests of how a sentence is read.
import ./actions { Action, Order }
import ./sentences { actions_in }
import ./vocabulary { Amount }
import ./world { Food }

pub fn eats(dish: Food, amount: Amount = :one) -> Action { :eat(Order { dish, amount }) }
pub fn spots(dish: Food) -> Action { :spot(Order { dish }) }

pub fn ends_day(line: Str) -> Bool { actions_in(line).has(:sleep) }
