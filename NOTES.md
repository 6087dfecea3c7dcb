# Notes

"I" is the player, and "she" is the professor. README.md explains the game's other words.

## Rules that must always hold
These are about what the game takes a line to mean. README.md's limits list the lines that it
misreads.

1. Soft food leaves nothing. Seeds, scales and shell always survive, even from inside my prey.
2. Every scrap traces back to one particular meal of my week.
3. She knows only the droppings that have been dug up. So two weeks that leave the same fossils get
   the same answers from her, whatever I suggest.
4. She can name the scrap behind each claim, and it's a scrap that she has been shown.
5. However I dig, challenge, suggest or undo, her menu explains every scrap so far, and every dish
   on it has a scrap behind it.
6. Her menu is short: no shorter one explains the scraps, given the steps that she heeds.
7. A challenge is fair: she gives a claim up exactly when the scraps can be explained without it.
   For a home, that's when every scrap can be explained by a dish that's found somewhere else, so
   she never stands firm on a home unless I ate a meal there. A favorite is only her opinion, so she
   always gives it up, and that never changes her menu, then or later.
8. An animal that the game offers me by name is never taken for a different one.
9. A day never ends on a sentence that only mentions sleep or a bed. A question about sleep counts
   as a mention only if it has its question mark.
10. The same meal, said with "that ate" or "with ... inside", gives the same game. This is about one
    food inside, with no place after "inside".
11. The truth can always win. If I suggest, one after another, dishes whose meals really left scraps
    on her table, she accepts them all and has them all on her menu together.
12. UNDO leaves her where she'd be had I never taken the step. With no dig in between, her LECTURE
    and SCRAPS are word for word as they were. Once I've taken back every step, the ending lists no
    dish as my word or my fib.
13. A line with "undo", or with "take" and then "back", never digs, challenges or suggests.
14. Apart from SKIP, one line never ends two days unless I eat between them.
15. Answering her "Which claim?" or "Which dish?" does just what asking in one line does.

## Other rules

### The week
- An animal that isn't on the opening list lives in the forest. An answer with an animal from the
  list is asked for again if it has a "not" or a second such animal.
- Whatever is typed after Sunday's sleep, on the same line, is dropped.
- Bones and teeth dissolve, so a frog or a bird leaves only what it had swallowed.
- The diary names a meal once for each day, however often it was eaten.

### The professor
- Droppings are dug in a random order, and she isn't told their days.
- With no scraps, she claims nothing.
- She can be argued out of a true claim as well as a false one. To give up a talent, she has to do
  without every dish that takes it. A suggestion never makes her stand firm.
- She goes through the steps newest first, and heeds each that fits. Saying one again makes it the
  newest, and is a step of its own. One that's set aside returns when there's room.
- She reads a scrap by the simplest story on her menu, and a dish that I didn't suggest needs no
  scrap of its own. A heeded dish that this leaves without one takes the last tag that can be
  spared, newest suggestion first. A tag can be spared if every other heeded dish keeps a scrap that
  it had, and those still waiting can each get one.
- Each find has its own line, and `why` and `challenge` go by each tag's own reading.
- She places each dish at its usual home or, while I've talked her out of that, at the first place
  left where `look` lists it: forest, river, swamp, beach, plains, volcano. A dish with no place
  left goes off her menu. When she gives up a home, her line ends with the scrap's new place.
- She names the one home, talent and favorite that the most finds support. In a tie, the earlier
  find wins. Once I've denied a favorite, she names the best of the dishes that are left on her
  menu, or none, and says that no dish explains more finds only if that's so.
- A claim keeps its number for the whole game, even one that she made only because of a step that I
  took back.

### The ending
- The score counts only the dishes that I chose, and not what was inside them.
- A dish is listed as my word or my fib even if she had it already, or has set the suggestion aside.
  It scores as any other dish does.
- The last line calls it a perfect score if her menu is just my dishes, and says that I fooled her
  completely if she found none. Otherwise I kept most of my secrets if she found fewer than half,
  and it's "Not bad" if she found more or exactly half.

### Reading names
- A misspelled word means the closest name that the game knows, apart from a dozen everyday words
  such as "inspect". I sniff for about 140 well-known prehistoric animals, and don't find them.
- A name may be in two words (`t-rex`, `Tyrannosaurus rex`, `jelly fish`), or have "dinosaur",
  "meat", "plant", "fruit" or "seed" after it.
- `turtle eggs`, `a raptor's egg` and `fig leaves` are just eggs or leaves. Any other two foods in
  a row are two meals.

### Reading meals
- A food is eaten after a word for eating, which may be "have" or "want", or in a bare list. It's
  only seen in a remark (`I'm a raptor`, `the figs are high`, `Look, a frog!`), or after "near",
  "from" or the like. A meal that's in doubt is eaten.
- `eat it` means the last food that was seen. If that's an animal, so do `eat him`, `eat her`, `eat
  its meat` and `eat the meat`, but `eat her eggs` is eggs. Any other plain meat is a duckbill.
- A food that a line takes further, from seeing or finding, to wanting, to hunting, to catching or
  stealing, to eating or having, is one meal. "Want to eat" may come anywhere before the last. It's
  eaten where it's last named, and keeps the earlier helping and belly unless I give it new ones.
- "Another", "more", "other", "second" or "different" always makes a new meal, and so does saying
  the same thing twice (`eat a fish and eat the fish`).
- "With ... in it" and "with ... in its tummy" (or belly, or stomach) mean "with ... inside". In
  `with a snail and a leaf inside`, each food is in the one before. Any other "with", or another
  body part, is a second meal.
- Any food later in a "that" clause is inside, whatever the verb. But in `a fish that ate a snail
  and a leaf`, the leaf is a second meal.
- `so I` starts a new clause, as `, so I` does, so `I'm not hungry so I eat a fig` is a meal.
- Unless it comes right after my "eat", an animal with "me" or a verb after it is only seen. So is
  whatever it eats, until I say "I" or give a new command.
- "My raptor eats..." is me, and so is "the raptor eats..." if I am one, under any of its names.
  Most words before the name (`the hungry raptor`) make it another raptor.

### Reading walks and sleep
- After a destination, "away" or a common verb such as go, run or swim, a place that follows "from"
  or "near" is only a landmark. So is one that I leave, flee or escape.
- The day ends on a clause that only says that I go to sleep, and perhaps where or how. It goes on
  if a "but" comes straight afterward or after a "so I" clause, or if the sleep is in a list (`I
  dream of figs and sleep`, `I love to swim and take a nap`).
- After somebody else has done something, sleep needs an "I", or a comma and then `sleep`. A name is
  somebody else's only if it's one word, with a verb straight after it, and the sleep is told as a
  story (`Mom yawned and fell asleep`).
- Sleeps on one line are one night, taken at the first, unless I eat in between. But if "so I"
  clauses lead from one to another (`It's bedtime so I go to sleep`), only the later one counts.

### Reading requests
- `skip`, `reveal` (or `done`) and `undo` (or `undo that`, `take it back` or `take that back`) can't
  be undone. So they need a line with no question mark, and no other words but the likes of "I",
  "please" and "now". Any other line about undoing only says how UNDO works, unless it has "help".
- A day to dig may be cut short to three letters or more, or be slightly misspelled. If a word could
  be two days, or ends in "day" and is like none, nothing is dug up.
- A claim can be denied in words, as in `I ate eggs, not fish`. The challenge is to what's denied.
- A challenge is to her favorite if "love" or "loved" comes before the food in the same clause, or
  just before its "not" (`I loved eggs, not figs`). If it isn't her favorite, she's making no such
  claim. `why loved figs` asks why it ate them.
- A scrap's tag stands for the first claim that cites it. If none does, `why` has her say how she
  reads the scrap, and `challenge` is to her "It ate ..." claim for the dish that she blames it on.
- A suggestion's dishes are read as meals are. Words such as "No," or "maybe" may come first, but
  not a denial (`I don't think it ate fish`). `It ate fish? Never!` isn't one either.
- A line that also challenges a claim or gives a command suggests nothing, so `Look, I ate frogs`
  only shows the scraps.
- "How about" means "what about" if the next thing that its clause names is a food. Otherwise it
  asks why, as in `how about 3`.
- An answer to her question is only a number, a tag, a place or some foods, with any bellies and
  small words such as "the", "by" and "please". After `I didn't love it`, it's about her favorite.
  One that doesn't fit has her ask again. Any other line, even `claim 1`, is read by itself, and her
  question lapses.
