# Reviews

## 2027-01-06, at 8f1dd41

**Tried,** all through the built program: about 400 handwritten lines for the choice of animal, the
week and the museum; every food after each way to suggest it; 1,500 drawn games of digs, challenges,
suggestions and undos; and 1,500 games of jumbled words, odd letters among them. Nothing crashed,
and no drawn game took a tenth of a second. In each, undoing every step left the same scraps and
ending as never arguing. I found no bug in digestion, the professor's reasoning or UNDO itself. All
those below are in how a line is understood.

### Bugs, worst first
Each game is `tmp/main --seed 1`, with `1` as its first line. A `/` separates lines.

1. **Going to bed once costs two days.**
   - Input: `eat a fig` / `I go to bed and sleep`.
   - Right: I wake on Tuesday. It's one night, as README.md says of `It's bedtime so I go to sleep`.
   - Seen: I sleep through Tuesday too ("No dinner, no dropping"), and wake on Wednesday, for good.
     On Saturday it ends the week. The same goes for `go to bed and fall asleep`, `I go to sleep.
     Goodnight!`, `Time for bed. I go to sleep.` and `I eat a fig before bed, then sleep`.
2. **She digs up the day that I ruled out.**
   - Input: `eat a fig` / `sleep` / `eat a nut` / `sleep` / `eat an egg` / `skip` / `don't dig
     Tuesday, dig Wednesday`.
   - Right: Wednesday's eggshell, or else nothing, as NOTES.md says for a day that's unclear.
   - Seen: Tuesday's nutshell, and a dig can't be undone. `dig any day but Tuesday` does the same.
3. **Asking to take something back does it again.**
   - Input: the week in bug 2, and then `undo the dig` (or `undo dig`).
   - Right: nothing changes, since the line says more than UNDO and asks for no dig.
   - Seen: another dropping is dug up, for good. `Another thing, I ate shrews` digs one up too.
   - Likewise, after `go to the river and eat a fish that ate a snail` / `skip` / `challenge 4`, the
     line `undo challenge 1` challenges claim 1, and she drops the fish for pterosaurs.
4. **One fish is eaten twice.**
   - Input: `I catch a fish and eat the fish` / `sleep`.
   - Right: one meal, as with `I catch a fish and eat it`. Each scrap has to be from a meal that I
     really ate (rule 2).
   - Seen: "You eat a fish" twice, and "2 shiny scales". `I want a fish so I eat a fish` is two
     meals as well.
5. **I eat what I said that I don't.**
   - Input: `I cannot eat a shark`.
   - Right: no meal, as with `I can't eat a shark`. Nothing here is in doubt.
   - Seen: "You eat a shark." So it goes with `I wouldn't eat a frog` and `I couldn't catch a fish`.
     `I eat a frog, not a fish, a snail or a worm` eats the snail and the worm.
6. **Denying a dish talks her into it.**
   - Input: `go to the river and eat a fish that ate a snail` / `skip` / `I didn't eat snails`.
   - Right: her menu stays just fish. "The challenge is to what's denied" (NOTES.md), and she isn't
     claiming that I ate snails.
   - Seen: she crosses out the true "It swallowed snails only by accident", and announces "It ate
     snails. I'd bet my hat on it."
7. **A question with no question mark ends the game.**
   - Input: the week in bug 2, and then `am I done`.
   - Right: the game goes on, as after `am I done?`. NOTES.md says that a question doesn't reveal.
   - Seen: the last page, with two droppings still buried. In the week, `is it time for bed` ends
     the day, which rule 9 rules out.

### For the owner to decide
README.md or NOTES.md allows each of these, or is silent. I tried each.

- **Should a meal be easier to avoid, or to take back?** Nothing in the week can be undone, and
  these all put a wrong meal in it: `a crocodile with big teeth roars` and `A T. rex! Hide!` eat the
  animal, `eat the egg of a raptor` eats the raptor too, `eat a frog on a lily` eats the lily too,
  `I find a beetle on a mushroom and eat it` eats only the mushroom, and `eat an adasaurus` eats a
  longneck.
- **Should a meal come before a walk that follows it?** At the beach, `eat an egg before going to
  the volcano` is eaten on the volcano, and `trace` says so.
- **Should "favorite" and "like" work as "love" does?** `fish is not my favorite` and `I didn't like
  fish` challenge "It ate fish", so she drops a true dish. `I don't love fish` does nothing.
- **Should she count scraps?** After `eat a lizard that ate a beetle` / `skip` / `challenge
  lizards`, she tells of "a beetle inside a lizard inside a raptor". That would leave two tiny
  scales, and her table has one.
- **Is a soft dish "Too soft for her to find" if its scrap is on her table?** After `eat a frog that
  ate a snail` / `skip` / `reveal`, the last page says so of frogs, just after tracing A1 to the
  frog.
- **Should more be asked before a step that can't be undone?** `quit?` quits, `next?` ends the day,
  and `what does dig do?` digs. At the start, `I'll be 2` makes me "a young Ill be 2".
- **Should larger numbers in words be read?** `eat twenty-two fish` eats 2, and `eat thirty fish`
  one.

The two open questions in NOTES.md behave as it says.
