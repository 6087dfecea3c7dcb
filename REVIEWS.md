# Reviews

Since fixed: bugs 1, 3 and 4 of the first review, apart from `Another thing, I ate shrews` in bug 3,
and bugs 1 and 6 of the second. The rest still stand.

## 2027-01-06, at 8f1dd41

**Tried,** all through the built program: about 400 handwritten lines for the choice of animal, the
week and the museum; every food after each way to suggest it; 1,500 drawn games of digs, challenges,
suggestions and undos; and 1,500 games of jumbled words, odd letters among them. Nothing crashed,
and no drawn game took a tenth of a second. In each, undoing every step left the same scraps and
ending as never arguing. I found no bug in digestion, the professor's reasoning or UNDO itself. All
those below are in how a line is understood.

### Bugs, worst first
Each game is `tmp/main --seed 1`, with `1` as its first line. A `/` separates lines.

1. **Going to bed once costs two days.**
   - Input: `eat a fig` / `I go to bed and sleep`.
   - Right: I wake on Tuesday. It's one night, as README.md says of `It's bedtime so I go to sleep`.
   - Seen: I sleep through Tuesday too ("No dinner, no dropping"), and wake on Wednesday, for good.
     On Saturday it ends the week. The same goes for `go to bed and fall asleep`, `I go to sleep.
     Goodnight!`, `Time for bed. I go to sleep.` and `I eat a fig before bed, then sleep`.
2. **She digs up the day that I ruled out.**
   - Input: `eat a fig` / `sleep` / `eat a nut` / `sleep` / `eat an egg` / `skip` / `don't dig
     Tuesday, dig Wednesday`.
   - Right: Wednesday's eggshell, or else nothing, as NOTES.md says for a day that's unclear.
   - Seen: Tuesday's nutshell, and a dig can't be undone. `dig any day but Tuesday` does the same.
3. **Asking to take something back does it again.**
   - Input: the week in bug 2, and then `undo the dig` (or `undo dig`).
   - Right: nothing changes, since the line says more than UNDO and asks for no dig.
   - Seen: another dropping is dug up, for good. `Another thing, I ate shrews` digs one up too.
   - Likewise, after `go to the river and eat a fish that ate a snail` / `skip` / `challenge 4`, the
     line `undo challenge 1` challenges claim 1, and she drops the fish for pterosaurs.
4. **One fish is eaten twice.**
   - Input: `I catch a fish and eat the fish` / `sleep`.
   - Right: one meal, as with `I catch a fish and eat it`. Each scrap has to be from a meal that I
     really ate (rule 2).
   - Seen: "You eat a fish" twice, and "2 shiny scales". `I want a fish so I eat a fish` is two
     meals as well.
5. **I eat what I said that I don't.**
   - Input: `I cannot eat a shark`.
   - Right: no meal, as with `I can't eat a shark`. Nothing here is in doubt.
   - Seen: "You eat a shark." So it goes with `I wouldn't eat a frog` and `I couldn't catch a fish`.
     `I eat a frog, not a fish, a snail or a worm` eats the snail and the worm.
6. **Denying a dish talks her into it.**
   - Input: `go to the river and eat a fish that ate a snail` / `skip` / `I didn't eat snails`.
   - Right: her menu stays just fish. "The challenge is to what's denied" (NOTES.md), and she isn't
     claiming that I ate snails.
   - Seen: she crosses out the true "It swallowed snails only by accident", and announces "It ate
     snails. I'd bet my hat on it."
7. **A question with no question mark ends the game.**
   - Input: the week in bug 2, and then `am I done`.
   - Right: the game goes on, as after `am I done?`. NOTES.md says that a question doesn't reveal.
   - Seen: the last page, with two droppings still buried. In the week, `is it time for bed` ends
     the day, which rule 9 rules out.

### For the owner to decide
README.md or NOTES.md allows each of these, or is silent. I tried each.

- **Should a meal be easier to avoid, or to take back?** Nothing in the week can be undone, and
  these all put a wrong meal in it: `a crocodile with big teeth roars` and `A T. rex! Hide!` eat the
  animal, `eat the egg of a raptor` eats the raptor too, `eat a frog on a lily` eats the lily too,
  `I find a beetle on a mushroom and eat it` eats only the mushroom, and `eat an adasaurus` eats a
  longneck.
- **Should a meal come before a walk that follows it?** At the beach, `eat an egg before going to
  the volcano` is eaten on the volcano, and `trace` says so.
- **Should "favorite" and "like" work as "love" does?** `fish is not my favorite` and `I didn't like
  fish` challenge "It ate fish", so she drops a true dish. `I don't love fish` does nothing.
- **Should she count scraps?** After `eat a lizard that ate a beetle` / `skip` / `challenge
  lizards`, she tells of "a beetle inside a lizard inside a raptor". That would leave two tiny
  scales, and her table has one.
- **Is a soft dish "Too soft for her to find" if its scrap is on her table?** After `eat a frog that
  ate a snail` / `skip` / `reveal`, the last page says so of frogs, just after tracing A1 to the
  frog.
- **Should more be asked before a step that can't be undone?** `quit?` quits, `next?` ends the day,
  and `what does dig do?` digs. At the start, `I'll be 2` makes me "a young Ill be 2".
- **Should larger numbers in words be read?** `eat twenty-two fish` eats 2, and `eat thirty fish`
  one.

The two open questions in NOTES.md behave as it says.

## 2027-01-06, a second review, at bc38955

The code is the same as above, so that review's bugs still stand, and aren't repeated here.

**Tried,** all through the built program, and mostly where the first review didn't look:
- What she says against what changes. In 3,000 drawn games I compared LECTURE before and after every
  dig, challenge, suggestion and undo, and the last page's verdict with its score. That found bugs 6
  and 7. A claim that she gave up was always gone, and none was both "ate" and "only by accident".
- About 150 handwritten lines: answers to her own questions, her own words typed back, ways to name
  a day, and bellies that are empty or belong to no food. That found the other bugs.
- Rule 10 for every link of the food web, in 11 kinds of sentence, and every food by each name that
  the game prints. All were right.
- A real terminal, CRLF, a byte order mark, no last newline, odd spaces, bad seeds, a closed input, a
  full disk, the game's own output as input, and lines of 20,000 words. Nothing crashed or was slow.

### Bugs, worst first
Each game is `tmp/main --seed 1`, with `1` as its first line. A `/` separates lines. "The fish week"
is `eat a fish that ate a snail` / `skip`.

1. **Answering her question challenges her.**
   - Input: the fish week, and then `I ate` / `fish`. She has just asked "Which dish? Name one".
   - Right: fish is suggested, or else nothing changes. I've twice said that I ate it.
   - Seen: "You doubt me? It ate fish!" She crosses out the true dish, and takes up pterosaurs.
   - Likewise `why` / `1`, after her "Give me its number", challenges claim 1. And `I ate pizza` /
     `frogs` gets "I am making no such claim".
2. **A short day's name digs up another day.**
   - Input: `eat a fig` / `sleep` / `eat a nut` / `sleep` / `eat an egg` / `sleep` / `eat a clam` /
     `skip` / `dig weds`.
   - Right: Wednesday's eggshell, or else nothing. NOTES.md: "A day to dig may be shortened or
     misspelled. If it's unclear which is meant, nothing is dug up."
   - Seen: Thursday's clam shell, with no word that it's another day's, and a dig can't be undone.
     `dig day 2` does the same, though the game itself calls Tuesday "day 2 of 7". `dig tu`, `dig
     tusdy` and `dig wensdy` also take whichever dropping is on top.
3. **I eat a dish that I never chose.**
   - Input: `eat a snake that ate a frog` (or `with a frog inside`).
   - Right: no meal, as with `eat a snake` and `eat an allosaurus that ate a fish`. The frog is the
     snake's meal, and a scrap has to be from one of mine (rule 2).
   - Seen: I walk to the swamp, and "You eat a frog", with no word about the snake. So it goes for a
     whale or a dragon. At the museum, `I ate a snake that ate a frog` suggests frogs.
   - Likewise `eat everything but figs` eats figs and nothing else, and after the fish week `I ate
     everything but frogs` puts frogs on her menu.
4. **A belly holds what I said that it doesn't.**
   - Input: `eat a fig` / `eat a frog with nothing inside`.
   - Right: an empty frog, which leaves no scrap. NOTES.md: a belly "is up to chance, unless the
     player says". It's the plain way to hide a meal from her.
   - Seen: "Your dinner had swallowed a beetle", and its wing shell is in the dropping. `that ate
     nothing` and `with an empty tummy` are ignored too. After the fig, `eat a fish that didn't eat
     a snail` gives "Your dinner had swallowed a snail" and then "You leave the snails uneaten".
5. **She's challenged on a claim that I didn't dispute.**
   - Input: the fish week, and then `I ate fish and I can prove it`.
   - Right: a suggestion of fish. The challenge is to what's denied (NOTES.md), and nothing is.
   - Seen: she crosses out "It ate fish". So she does for `don't challenge 1` and `I ate 2 fish, not
     1`. `I ate 3 fish, not 2` challenges claim 2, about snails.
   - Likewise, after `eat a pine cone and a nut` / `skip`, where A1 is "a pine seed", `challenge
     pine seed` crosses out "It ate nuts", and `why pine seed` explains the nutshell.
6. **The last line contradicts the score.**
   - Input: the fish week, and then `I ate frogs` / `reveal`.
   - Right: a verdict that fits, since she found my only dish and I have no secret left.
   - Seen: "Dishes she found: 1 of 1. You kept most of your secrets." In 173 of the 3,000 games it
     said so when she had found more than half, as with "2 of 3".
7. **"I need not change a single word", as she changes her lecture.**
   - Input: `eat a fish that ate a snail` / `sleep` / `eat a frog that ate a snail` / `skip` / `I ate
     frogs` / `lecture` / `dig` / `lecture`.
   - Right: she tells of the change, or doesn't say that there's none.
   - Seen: she says it after the dig. But claim 2 has gone from "Blame the frogs" to "Blame the
     fish", and claim 7's scrap from A2 to B1. It happened in 17 of the 3,000 games.

### For the owner to decide
README.md or NOTES.md allows each of these, or is silent. I tried each.

- **Should she repeat a claim whose culprit has changed?** After the fish week and `challenge 1`,
  the screen still has "2. ... Blame the fish", while LECTURE has "Blame the pterosaurs". A culprit
  changed unannounced in 653 of the 3,000 games.
- **Should a bare number or food be a challenge at all?** No page says that it is. `fish?` and `1?`
  challenge, and so does the Delete key followed by Enter, which a terminal sends with a 3 in it.
- **Should "plants" mean her claim about plants?** While she claims "It was a gentle soul who loved
  plants", `why plants`, `challenge plants` and `I never ate plants` all get "I am making no such
  claim".
- **Should a place that only describes a food move me?** `eat a mountain of figs` walks to the
  volcano and back, and the last page says that I roamed there. `eat a sea snail` goes by the beach.
- **Should a stranger's meal be mine?** `my mom eats a fish` and `a snake eats an egg` are my meals.
- **Should a question dig?** `did you dig Tuesday?` digs it up.
- **Should `I quit` quit?** In the week it's "ROAR!", and at the start it makes me "a young Quit".
