# Notes

## Open questions
- Should "challenge loved figs" be a challenge to her favorite? Here a food's name always picks her
  "It ate ..." claim, so a favorite, like a talent, has to be challenged by its number.
- Should "eat the meat" be a duckbill even if "eat it" would get "Eat what?", as on the line after
  "I hunt a frog" or "I see a Spinosaurus"? Here it is, since no food is in view.

## Rules that must always hold
1. Soft food leaves nothing. Seeds, scales and shell always survive, even from inside my prey.
2. Every scrap traces back to one particular meal that I really ate.
3. The professor knows only the droppings that have been dug up. She can't peek at my week.
4. She can name the scrap behind each claim, and it's a scrap that she has been shown.
5. Her menu accounts for every scrap so far, however often I dig or challenge.
6. Her menu is short: no shorter one explains the scraps, given what I've talked her out of.
7. A challenge is fair: she gives a claim up exactly when the scraps can be explained without it.
   For a home, that's when every scrap can be explained by a dish that's found somewhere else. A
   favorite is only her opinion, so she always gives it up.
8. An animal that the game offers me by name is never taken for a different one.
9. A day never ends on a sentence that only mentions sleep or a bed.
10. The same meal, said with "that ate" or "with ... inside", gives the same game. This is about one
    food inside, with no place after "inside".
11. She never stands firm on a home unless I really ate a meal there.
12. Challenging a favorite never changes her menu, then or later.

## Other rules
- Any name will do for the player's animal, and one that isn't on the list lives in the forest. An
  answer with an animal from the list is asked for again if it has a "not" or a second such animal.
- A day has any number of meals, and only going to sleep ends it. A day with no meals leaves no
  dropping. Whatever is typed after Sunday's sleep, on the same line, is dropped.
- Any animal may eat anything. If a food doesn't live here, the animal walks to its home first.
- A meal that's in doubt is eaten.
- In "a fish that ate a snail and a leaf", the leaf is a second meal.
- A helping can be counted in words up to nineteen, or in digits.
- A meal leaves one scrap for each hard food in it, however large the helping.
- The diary names a meal once for each day, however often it was eaten.
- Bones and teeth dissolve, so a frog or a bird leaves only what it had swallowed.
- What prey had swallowed is up to chance, unless the player says. Either way it follows the food web.
- Droppings are dug in a random order, but the first has a scrap in it if any does. They're lettered
  as they're found, and the professor isn't told their days.
- A day to dig may be shortened or misspelled. If it's unclear which is meant, nothing is dug up.
- She blames a scrap on a dish's belly only if that dish's own hard part, if it has one, is in the
  same dropping. She goes by which kinds of scrap a dropping has, and not by how many of each.
- She keeps her menu for as long as it's a shortest one that fits. With no scraps, she claims nothing.
- A challenge tells her nothing about the week: it makes her look for another reading of the same
  scraps. She can be argued out of a true claim as well as a false one.
- She remembers each challenge that she gave way to. A newer challenge, or a dropping that leaves no
  other explanation, overrules it, unless it was to a favorite.
- She knows everywhere that a food is found, as `look` lists it. She places each dish at its usual
  home or, while I've talked her out of that, at the first place left where it's found: forest,
  river, swamp, beach, plains, volcano. A dish with no place left goes off her menu.
- When she gives up a home, her line ends with the scrap's new place.
- She names one home, one talent and one favorite dish: those that the most finds support. In a tie,
  the earlier find wins.
- A denied favorite never comes back. She names the best of the dishes that are left on her menu, or
  none, and says that no dish explains more finds only if that's so.
- To give up a talent, she has to do without every dish that takes it.
- A claim can be denied in words, as in "I ate eggs, not fish". The challenge is to what's denied.
- A scrap's tag stands for the first claim that cites it. If none does, `why` has her say how she
  reads the scrap, and `challenge` is to her "It ate ..." claim for the dish that she blames it on.
- A claim keeps its number for the whole game.
- The score counts only the dishes that the player chose, and not what was inside them.
- `skip` and `reveal` (or `done`) can't be undone, so they need a line that says no more than that,
  and isn't a question.
- Nothing is saved. The end of the input ends the game quietly.
