# Notes

## Open questions
- What should a challenge do? SPEC.md says that it makes the professor reconsider, and also that she
  reasons only from remains. So a challenge tells her nothing about the week: it makes her look for
  another reading of the same scraps. She can be argued out of a true claim as well as a false one.
- SPEC.md names seeds, scales and shell as what survives, and is silent on bones and teeth. Here they
  dissolve with everything else, so a frog or a bird leaves only what it had swallowed.

## Rules that must always hold
1. Soft food leaves nothing. Seeds, scales and shell always survive, even from inside my prey.
2. Every scrap traces back to one particular meal that I really ate.
3. The professor knows only the droppings that have been dug up. She can't peek at my week.
4. She can name the scrap behind each claim, and it's a scrap that she has been shown.
5. Her menu accounts for every scrap so far, however often I dig or challenge.
6. Her menu is short: no shorter one explains the scraps, given what I've talked her out of.
7. A challenge is fair: she gives a claim up exactly when the scraps can be explained without it.
