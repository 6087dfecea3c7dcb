# Dinner in Deep Time

This is a terminal game for a child who likes dinosaurs. It shows how little a fossil keeps, and how
a careful scientist can still get the story wrong.

You are a dinosaur for a week, and type where you wander and what you eat. A hundred million years
later, a professor digs up your droppings and tells the world, very confidently, how you lived. Soft
food has vanished by then. Only seeds, scales and shell remain, including whatever your prey had
swallowed. You can help her to the truth, or try to fool her.

## How to play

Build the game, and start it. The seed gives you the same luck each time, and you can leave it out.

    stet build
    tmp/main --seed 1

For a first game, type these lines, one at a time:

    T. rex
    go to the river and eat a fish that ate a snail
    sleep
    eat a frog that ate a snail
    skip
    dig
    I ate frogs
    challenge fish
    undo
    trace a1
    reveal

After `skip`, she finds your first dropping and begins her lecture:

    Dropping A:
      A1     a shiny scale (from a fish, she says)
      A2     a spiral shell (from a snail inside a fish, she says)

    PROFESSOR: Aha! I can see this creature's whole life before me.
       1. It ate fish. I'd bet my hat on it. [A1: shiny scale]
       2. It swallowed snails only by accident. Blame the fish. [A2: spiral shell]

The frog was too soft to last, so after `dig` she decides that you ate snails. `I ate frogs` puts
her right, and the game ends with "Dishes she found: 2 of 2."

You can choose any animal that you like. `help` and `quit` work at any time.

### During the week

Type plain sentences, such as `go to the swamp`, `I catch 3 fish and eat them` or `eat a frog with a
beetle inside`. You may eat any of the game's foods, as often as you like, and if one doesn't live
here, you walk to its home first. What your prey had swallowed is up to chance, unless you name it.
Each day with a meal leaves one dropping.

| Type | To |
|-|-|
| `sleep`, `I go to bed` or `next` | end the day |
| `look` | see what lives here |
| `diary` | see what you've eaten |
| `skip` | end the week early |

### At the museum

A **scrap** is a seed, scale or shell in a dropping. Once it's dug up, it lies on her **table** with
a **tag** such as A1. A **dish** is a food that you chose to eat, and her **menu** is the list of
dishes that she believes in. Each numbered line of her lecture is a **claim**. She also claims a
home, a talent and a favorite dish for you.

| Type | To |
|-|-|
| `dig` or `dig tuesday` | show her another dropping |
| `why 2` or `why a2` | ask about a claim or a scrap |
| `challenge 2` or `challenge fish` | dispute a claim, so that she gives way or stands firm |
| `I didn't love figs` | dispute her favorite |
| `I ate eggs` | suggest a dish, truthfully or as a fib |
| `undo` or `take it back` | take back your last challenge or dish, and again to go further back |
| `trace a1` | learn which meal a scrap came from, without telling her |
| `lecture`, `scraps` or `diary` | see those again |
| `reveal` | end the game, and see how close she came |

If she asks "Which claim?" or "Which dish?", just answer, as in `2` or `frogs`. A dig can't be
undone.

## What's proved

The compiler proves these rules for every possible game. They use a few more words:

- The **food web** says who eats whom, and a food's **belly** is what it had swallowed.
- Her **reading** of a scrap is her story of where it came from, such as "a snail inside a fish".
- A **find** is a group of like scraps in one dropping that she reads alike.
- A **step** is a challenge that she gave way to, or one suggested dish that she accepted.
- She **heeds** a step when her menu and claims obey it. If she can't, she **sets it aside**.

**The week**
- Once a sentence has been read as actions, only eating makes a meal, and only sleep ends a day.
- Apart from `skip`, one line never ends two days unless you eat between them. Telling which lines
  say `skip`, and that a line still gets each night that it should, are only tested.
- Every meal is eaten in a place where its dish is found.
- Every belly follows the food web, whether you or chance filled it. If the web allows all that you
  put there, it's there.
- Each meal leaves one scrap in that day's dropping for each hard food in it, prey's bellies
  included, however large the helping. There are no other scraps, so soft food leaves none. Like
  scraps lie together.
- The droppings at the dig site are the week's own: one for each day with a meal, of just that day's
  meals. Digging and arguing never lose, add or change one, and any that's buried can be dug up.

**The professor**
- Her evidence is exactly the scraps of the droppings dug up so far.
- Each of those scraps can be traced to a meal of that day which left that kind of scrap. If several
  did, picking the right one is only tested.
- Each claim that she makes follows from her reading of a scrap that she has been shown. Her
  "It ate ..." claims are exactly the dishes on her menu.
- After any digs, challenges, suggestions and undos, she explains every kind of scrap in every dug
  dropping by a dish on her menu, and every dish on it has a scrap behind it.
- Her reading of a scrap follows the food web, and puts the dish in a place where it's found. That
  meal would leave no kind of scrap that the dropping lacks, but it might leave more of a kind than
  there are.
- She accepts a suggestion exactly when some scrap on her table could have come from the dish or its
  belly, and then it's on her menu. Otherwise nothing in her mind changes.
- She remembers each step that you haven't taken back. She sets one aside only if it can't fit with
  the scraps and the newer ones that she heeds.
- Her menu obeys all that she hasn't set aside, and no shorter one could do that and explain the
  scraps.
- Each suggested dish that she heeds has a different scrap: its hard part or, for a soft dish,
  something from its belly.
- The truth can always win. If you suggest, one after another, dishes whose meals really left scraps
  on her table, she accepts them all and has them all on her menu together.
- If she gives way to a challenge, the claim is gone for as long as she heeds that challenge. If she
  stands firm, she has a scrap that leads to the claim however it's read.
- If she stands firm, a meal that you really ate leads to the claim. So she never insists on a dish
  that you didn't eat, or on a home where you ate no meal. She can insist on a wrong talent, which
  is only her guess at what that meal took.
- She always gives up a favorite, with no change to her menu or to what else she remembers, and
  never names it as the favorite again, whatever you suggest, unless you take that challenge back.

**Taking a step back**
- Each challenge that she gives way to, and each dish that she accepts, adds exactly one step. A dig
  adds none, and nor does anything that she refuses. An undo removes just the last step, and with
  none left it changes nothing.
- A line whose words have "undo", or "take" and then "back", is never read as a dig, a challenge or
  a suggestion. Splitting a line into words is only tested.
- After an undo, what she remembers, its order and the favorites that you've denied are as they were
  just before that step. If you haven't dug since the step, so are her menu and all her readings.
- The ending counts a dish on her menu as your word or your fib exactly when you suggested it in a
  step that you haven't taken back. So with every step taken back, it counts none. Telling your word
  from your fib is only tested.

**Where the proofs stop**
- They're about what one meal, night, dig, challenge, suggestion or undo does. Apart from the two
  rules above about a whole line, they don't show that your line sets off the right ones, once each.
- They take as given who eats whom, where each food is found, which hard part it has, and what
  follows from a meal, such as the talent that it takes.
- They don't show that the game never crashes, or that the search for a menu ends.
- They rely on three things that are tested, and checked as the game runs: each kind of scrap has
  some food to explain it, she has a reading for each tag, and there's a scrap to hand to each
  suggested dish that she heeds. If one failed, the game would stop.

## What's only tested

- **All that's printed** is only tested. A test called the referee plays random games and reads only
  their pages. It checks each dropping against the meals, that the tag beside each claim is a scrap
  that the claim follows from, and that `trace` names each scrap's own meal. It also checks her
  answer for each scrap, the printed menu, each challenge, suggestion and undo, the claims' numbers,
  and the last page's lists, score and verdict. With no dig in between, an undo has to leave
  `lecture` and `scraps` word for word as they were. The rest of the wording has only examples.
- **Her choices** are compared with those of a slow, plain model, on fossils of any size. She
  chooses how to read each tag, which tag a suggested dish takes, where to put a dish, and which
  home, talent, favorite and other claims to name. She keeps a menu while it's still a shortest one.
  The model has its own rule for what follows from a meal, but shares the tables of foods.
- **Understanding what you type** is tried on sentences built from the game's own foods and places.
  That covers everything from the choice of animal to which claim is challenged, which dishes are
  suggested and which day is dug up. Every meal that the diary can write is read back, and other
  ways to write a name have to give the same game as the usual one.

These rules are only tested too:
- Challenging a favorite makes no difference to her later menus.
- If you dig and then undo an earlier step, she has the very menu that she'd have had without it.
- Two weeks that leave the same fossil get the same words from her, whatever you suggest.
- Answering her question does just what asking in one line does, and any other line is read as if
  she hadn't asked.
- The first dropping dug up has a scrap in it, if any does.

To check all this, run `stet prove --thorough` and `stet test --thorough --scripts`. NOTES.md has
the finer rules.

## Limits

Nothing is saved, and the end of the input ends the game quietly.

The game reads by keywords and a few simple rules, so it can misread you. These cases are known.

**It digs the wrong dropping.**
- `don't dig Tuesday, dig Wednesday` and `dig any day but Tuesday` dig Tuesday's.
- `dig weds` and `dig day 2` name no day that it knows, so they dig whichever is next.
- `Another thing, I ate shrews` digs, because it starts with "another".

**It takes a question for a command.**
- A question needs its question mark: `am I done` reveals, and `is it time for bed` ends the day.
- Even with the mark, `quit?` quits, `next?` ends the day and `what does dig do?` digs.

**You eat a meal that you didn't choose.**
- `I cannot eat a shark` eats one. It knows "can't", but not "cannot", "couldn't" or "wouldn't".
- `eat a snake that ate a frog` eats the frog, and `my mom eats a fish` feeds you the fish.
- `eat everything but figs` eats figs, and `eat a frog, not a fish, a snail or a worm` spares only
  the fish.
- Chance still fills `a frog with nothing inside`.
- `I catch a fish, sleep, eat the fish` is two meals. So is catching it on one line and eating it by
  name on the next.
- `eat a frog on a lily`, `eat a pterodactyl bird` and `eat a fish with a snail inside the cave` are
  two meals each.
- `a crocodile with big teeth roars` eats the crocodile, because its verb is too far off. In `eat a
  fig and a frog and a raptor chase me`, you eat the frog.
- A rare animal whose name is within three letters of a food's is taken for that food.

**You miss a meal, or part of one.**
- Most unknown words count as verbs, so in `a crab claw` you only see a crab.
- `long neck` needs its hyphen, or it's only a neck.
- Numbers above nineteen need digits, so `eat twenty-two fish` eats 2.

**You walk where you didn't mean to.**
- Naming a place usually takes you there, even in `look at the river` or `eat a mountain of figs`.
- `eat an egg before going to the volcano` walks first.

**The day goes on when you meant to sleep.** `sleep`, on a line by itself, always works.
- `I don't eat the nut. Time for bed` lets the day go on, and so does `I need a nap`.
- `I watch the stars and sleep` needs a "then". A bare "and sleep" is taken for part of a list,
  unless you were eating, walking or settling down, or the verb has no object.

**You make a challenge that you didn't mean.**
- `don't challenge 1`, `cancel challenge 1` and `I took back challenge 1` all challenge claim 1.
- `I ate fish and I can prove it` challenges the fish, and `I ate 3 fish, not 2` challenges claim 2.
- When she calls snails an accident, `I didn't eat snails` challenges that, and may talk her into
  them.
- "Which scrap?" waits for no answer, so `trace` and then `1` challenges claim 1, as a bare number
  does whenever she hasn't asked a question.
- `fish is not my favorite` challenges "It ate fish", and `challenge pine seed` challenges nuts.

**She misses what you mean.**
- A suggestion needs exactly "I ate", "it ate", "suggest", "what about" or "how about", so `I had
  frogs` and `I also ate frogs` do nothing.
- "Don't" makes no challenge, so `I don't love fish` does nothing.
- `No, undo`, `undo challenge 1` and `undo everything` only say how `undo` works.

**She doesn't mention every change.**
- She may say "I need not change a single word" as a claim's scrap changes, or the dish that she
  blames for it. `lecture` shows the claims as they stand.
