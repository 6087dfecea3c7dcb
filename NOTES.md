# Notes

## Open questions
- Should `I catch a fish, sleep, eat the fish` be one meal? Here it's two. Catching is a meal by
  itself, and making them one would take Monday's dinner away from `catch a fish, sleep, eat a
  fish`.
- Should the game's own "Which scrap?" wait for an answer, as her two questions do? Here it doesn't,
  so `trace` and then `1` challenges claim 1.

## Rules that must always hold
1. Soft food leaves nothing. Seeds, scales and shell always survive, even from inside my prey.
2. Every scrap traces back to one particular meal that I really ate.
3. The professor knows only the droppings that have been dug up. She can't peek at my week.
4. She can name the scrap behind each claim, and it's a scrap that she has been shown.
5. Her menu accounts for every scrap so far, however often I dig or challenge.
6. Her menu is short: no shorter one explains the scraps, given what I've talked her out of
   or into.
7. A challenge is fair: she gives a claim up exactly when the scraps can be explained without it.
   For a home, that's when every scrap can be explained by a dish that's found somewhere else. A
   favorite is only her opinion, so she always gives it up.
8. An animal that the game offers me by name is never taken for a different one.
9. A day never ends on a sentence that only mentions sleep or a bed.
10. The same meal, said with "that ate" or "with ... inside", gives the same game. This is about one
    food inside, with no place after "inside".
11. She never stands firm on a home unless I really ate a meal there.
12. Challenging a favorite never changes her menu, then or later.
13. The truth can always win. If I suggest, one after another, dishes whose meals really left scraps
    on her table, she accepts them all and has them all on her menu together.
14. Whatever I suggest, every scrap is still explained, and every dish on her menu has a scrap
    behind it.
15. Two weeks that leave the same fossils get the same answers to my suggestions.
16. A step followed at once by UNDO leaves her LECTURE and SCRAPS word for word as they were.
17. Once I've taken back every step, the ending lists no dish as my word or my fib.
18. Apart from SKIP, one line never ends two days unless I eat between them.
19. Answering her question does just what asking in one line does.
20. A line that asks to take something back never digs, challenges or suggests.

## Other rules
- Any name will do for the player's animal, and one that isn't on the list lives in the forest. An
  answer with an animal from the list is asked for again if it has a "not" or a second such animal.
- A day has any number of meals, and only going to sleep ends it. A day with no meals leaves no
  dropping. Whatever is typed after Sunday's sleep, on the same line, is dropped.
- Any animal may eat anything. If a food doesn't live here, the animal walks to its home first.
- A meal that's in doubt is eaten.
- With no food in view, "eat the meat" is a duckbill.
- In "a fish that ate a snail and a leaf", the leaf is a second meal.
- A helping can be counted in words up to nineteen, or in digits.
- A meal leaves one scrap for each hard food in it, however large the helping.
- The diary names a meal once for each day, however often it was eaten.
- Bones and teeth dissolve, so a frog or a bird leaves only what it had swallowed.
- What prey had swallowed is up to chance, unless the player says. Either way it follows the food
  web.
- Droppings are dug in a random order, but the first has a scrap in it if any does. They're lettered
  as they're found, and the professor isn't told their days.
- A day to dig may be shortened or misspelled. If it's unclear which is meant, nothing is dug up.
- She blames a scrap on a dish's belly only if that dish's own hard part, if it has one, is in the
  same dropping. For that she goes by which kinds of scrap a dropping has, and not by how many.
- She keeps her menu for as long as it's a shortest one that fits. With no scraps, she claims
  nothing.
- A challenge tells her nothing about the week: it makes her look for another reading of the same
  scraps. She can be argued out of a true claim as well as a false one.
- She accepts a suggested dish exactly when some scrap on her table could have come from it or its
  belly. If none could, she forgets it, so a later dig doesn't bring it back.
- She goes through the suggestions that she accepted and the challenges that she gave way to, newest
  first, and heeds each that fits with the scraps and those heeded so far. Saying one again makes it
  the newest. One that's set aside returns when there's room. A challenge to a favorite always
  holds.
- Each suggested dish that she heeds is on her menu, and needs a different scrap: its hard part or,
  for a soft dish, something from its belly. A dish that I didn't suggest needs no scrap of its own.
- She reads a scrap by the simplest story on her menu. A heeded dish that this leaves without a
  scrap of its own takes the last tag that can be spared, newest suggestion first. A tag can be
  spared if every other heeded dish keeps a scrap that it had, and those still waiting can each get
  one.
- Like scraps in one dropping are one find if she reads them alike. If not, they're separate finds
  on separate lines, and `why` and `challenge` go by each tag's own reading.
- A suggestion never makes her stand firm, and never revives a denied favorite.
- She knows everywhere that a food is found, as `look` lists it. She places each dish at its usual
  home or, while I've talked her out of that, at the first place left where it's found: forest,
  river, swamp, beach, plains, volcano. A dish with no place left goes off her menu.
- When she gives up a home, her line ends with the scrap's new place.
- She names one home, one talent and one favorite dish: those that the most finds support. In a tie,
  the earlier find wins.
- A denied favorite comes back only if I take that challenge back. She names the best of the dishes
  that are left on her menu, or none, and says that no dish explains more finds only if that's so.
- To give up a talent, she has to do without every dish that takes it.
- A claim can be denied in words, as in "I ate eggs, not fish". The challenge is to what's denied.
- A challenge with "love" or "loved" before the food is to that food as her favorite. If it isn't
  her favorite, she's making no such claim.
- A scrap's tag stands for the first claim that cites it. If none does, `why` has her say how she
  reads the scrap, and `challenge` is to her "It ate ..." claim for the dish that she blames it on.
- "How about" followed by a food means "what about". "Look, I ate frogs" only shows the scraps.
- A step is a challenge that she gave way to, even to her favorite, or one suggested dish that she
  accepted, even one that I'd said before. UNDO takes back the last step that's left, and can't
  itself be undone.
- She forgets a step that I take back: her menu, her claims and the order of her memory are what
  they were just before it. She then looks again at each dropping dug since, in the same order, so
  she ends up where she'd be had I never taken the step.
- A claim keeps its number for the whole game, even one that she made only because of a step that I
  took back.
- The score counts only the dishes that the player chose, and not what was inside them.
- The last line calls it a perfect score if her menu is just my dishes, and says that I fooled her
  completely if she found none. Otherwise I kept most of my secrets if she found fewer than half,
  and it's "Not bad" if she found more or exactly half.
- At the end, a dish on her menu that she accepted from me, in a step that I haven't taken back, is
  listed as my word or my fib, even if she had it already or has set the suggestion aside. It scores
  as any other dish does.
- `skip`, `reveal` (or `done`) and `undo` (or `take it back` or `take that back`) can't be undone,
  so they need a line that says no more than that, and isn't a question. So "undo everything" takes
  nothing back.
- Nothing is saved. The end of the input ends the game quietly.
