# Dinner in Deep Time

Be a dinosaur for a week, typing where you wander and what you eat. A hundred million years later,
a professor digs up your droppings and tells the world, very confidently, how you lived. Soft food
has vanished, and seeds, scales and shell remain, including whatever your prey had swallowed.

## Playing

    stet build
    tmp/main             # add --seed 1 to get the same luck each time

Try these lines, one at a time, with `--seed 1`:

    T. rex
    go to the river and eat a fish that ate a snail
    sleep
    eat a frog that ate a snail
    skip
    dig
    I ate frogs
    challenge fish
    undo
    trace a1
    reveal

Her first lecture begins:

    1. It ate fish. I'd bet my hat on it. [A1: shiny scale]
    2. It swallowed snails only by accident. Blame the fish. [A2: spiral shell]

- **During the week,** type plain sentences. `sleep` (or `next`) ends a day, and `skip` ends the
  week. There are also `look` and `diary`.
- **At the museum,** `dig` (or `dig tuesday`) shows her another dropping, `why 2` asks for the scrap
  behind a claim, and `challenge 2` disputes it. Both also take any scrap on her table, as in
  `why a2`. `I ate eggs` suggests a dish, truthfully or as a fib, and she takes it up if some scrap
  could be from it. `undo` (or `take it back`) makes her forget your last step: a challenge that she
  gave way to, or a dish that she accepted. Say it again to go further back. It never buries a
  dropping again. `trace a1` tells you, but not her, which meal a scrap came from. `lecture` and
  `scraps` repeat things, and `reveal` shows how close she came.
- `help` and `quit` work at any time.

## How sentences are read

The game goes by keywords and a few simple rules, so an unusual sentence can still be misread.

- **Names.** A misspelled word means the closest name that the game knows, apart from a dozen
  everyday words such as "inspect". Besides its foods, it knows about 140 well-known prehistoric
  animals, which you sniff for and don't find. A rarer animal whose name is within three letters of
  a food's is still taken for that food. A name may be typed in two words (`t-rex`, `Tyrannosaurus
  rex`, `jelly fish`), or with "dinosaur", "meat", "plant", "fruit" or "seed" after it. `long neck`
  needs its hyphen, or it's only a neck. `turtle eggs`, `a raptor's egg` and `fig leaves` are just
  eggs or leaves. Any other two foods in a row are two meals, even `a pterodactyl bird`.
- **Meals.** A food is eaten after a word for eating, which may be "have" or "want", or in a bare
  list. It's only seen in a remark such as `I'm a raptor`, `the figs are high` or `Look, a frog!`
  `eat it` means the last food that was seen. If that's an animal, so do `eat him`, `eat her`, `eat
  its meat` and `eat the meat`, but `eat her eggs` is eggs, and `eat meat` is a duckbill. Every food
  after "eat" is a meal unless it's "near", "from" or the like, so `eat a frog on a lily` is two.
- **A food named twice.** If you see, find, want, hunt, catch or steal a food, and later in the line
  take that food a step further, it's one meal, eaten where it's last named. The steps are seeing or
  finding, wanting, hunting, catching or stealing, and eating, and "want to eat" may come anywhere
  before the last. The meal keeps the earlier helping and belly unless you give it new ones, so `I
  catch 3 fish and eat the fish` is 3 fish. The rule doesn't reach past a sleep or to the next line,
  and "another", "more", "other", "second" or "different" always makes a new meal. So does the same
  step twice (`eat a fish and eat the fish`), and "have" counts as eating.
- **Clauses.** `so I` starts a new clause, as `, so I` does, so `I'm not hungry so I eat a fig` is a
  meal. `It's bedtime so I go to sleep` is still one night, and a "but" after such a clause still
  takes the sleep back.
- **Other animals.** Unless it comes right after your "eat", an animal is doing something if "me" or
  a verb follows it, and then it's only seen. So is whatever it eats, until you say "I" or give a
  new command. Most words that the game doesn't know count as verbs, so `a crab claw` is only seen
  too. "My raptor eats..." is you, and so is "the raptor eats..." if you are one, under any of its
  names. Most words before the name (`the hungry raptor`) make it another raptor. The rule misses a
  verb that's further off (`a crocodile with big teeth roars`), and the first of two animals that
  act together straight after your own list of meals.
- **Walking.** After a destination, "away" or a common verb such as go, run or swim, a place that
  follows "from" or "near" is only a landmark. So is one that you leave, flee or escape. Any other
  place that you name is where you are, as in `eat a fish from the swamp` or even `look at the
  river`.
- **Sleep.** The day ends on a clause that only says that you go to sleep, and perhaps where or how:
  `I go to bed`, `take a nap under a tree` or `eat a fish before bed`. After somebody else has done
  something, it needs an "I", or a comma and then `sleep`. Anything less plain, such as `I need a
  nap`, lets the day go on. So does a question (`Sleep?`), a "but" straight afterward, or sleep in a
  list (`I dream of figs and sleep`, `I love to swim and take a nap`). A bare "and sleep" is taken
  for a list unless you were eating, walking or settling down, or the verb has no object, so `I
  watch the stars and sleep` needs a "then". A name is somebody else's only if it's one word, with a
  verb straight after it, and the sleep is told as a story (`Mom yawned and fell asleep`). However
  often a line says that you sleep, it's one night, taken at the first, unless you eat a meal in
  between. So `I go to bed and sleep` is one, and `sleep, eat a fig, sleep` is two.
- **What's inside.** After a food, "with ... inside", "with ... in it" and "with ... in its tummy"
  (or belly, or stomach) mean "that ate ...". In a list such as the diary's `with a snail and a leaf
  inside`, each food is in the one before. Any other "with", or another body part, is a second meal.
  So is `with a snail inside the cave`. Any food later in a "that" clause is inside, whatever the
  verb.
- **Suggestions.** At the museum, one begins with exactly "I ate", "it ate", "suggest" or "what
  about", so `I had frogs` and `I also ate frogs` aren't any. The dishes after that are read as
  meals are in the week, with the limits above. Other words may come first, such as "No," or
  "maybe", but not a denial of the dish (`I don't think it ate fish`). `It ate fish? Never!` isn't
  one either. A line that also challenges a claim or gives a command does only that: `I ate eggs,
  not fish` is a challenge, and `Look, I ate frogs` shows the scraps. "How about" means "what about"
  if the next thing that its clause names is a food. Otherwise it asks why, as in `how about 3`.
- **Answers.** Straight after her "Which claim?" or "Which dish?", a line that's only a number, a
  tag, a place or some foods finishes what you'd asked. So `why` and then `1` is `why 1`, `I ate`
  and then `frogs` is `I ate frogs`, and `I didn't love it` and then `figs` is about her favorite.
  An answer that doesn't fit has her ask again. Small words such as "the", "by" and "please" are
  allowed, and so is what a food had inside it. Any other line, even `claim 1`, is read by itself,
  and her question lapses.
- **Taking back.** `undo`, `undo that`, `take it back` and `take that back` allow only trimmings
  such as "I", "please" and "now". Any other line with "undo", or with "take" and then "back", only
  says how `undo` works, unless it asks for `help`. So `No, undo`, `undo challenge 1`, `undo the
  dig`, `undo everything` and `undo?` change nothing. Other words for it, such as "cancel" or "took
  back", aren't known, so `cancel challenge 1` is still a challenge.
- **Favorites.** A challenge is to her favorite if "love" or "loved" comes before the food in the
  same clause (`I didn't love figs`), or just before its "not" (`I loved eggs, not figs`). "Don't"
  makes no challenge, and `why loved figs` asks why it ate them.

## What's proved

**The week**
- Once a sentence has been read as actions, only eating makes a meal, and only sleep ends a day.
- Apart from `skip`, one line never ends two days unless you eat between them. Telling which lines
  say `skip`, and that a line still gets each night that it should, are only tested.
- Every meal is eaten in a place where its dish is found.
- Every belly follows the food web, whether the player or chance filled it. If the web allows all
  that the player put there, it's there.
- Each meal leaves one scrap in that day's dropping for each hard food in it, prey's bellies
  included, however large the helping. There are no other scraps, so soft food leaves none. Like
  scraps lie together.
- The droppings at the dig site are the week's own: one for each day with a meal, of just that day's
  meals. Digging and arguing never lose, add or change one, and any that's buried can be dug up.

**The professor**
- Her evidence is exactly the scraps of the droppings dug up so far.
- Each of those scraps can be traced to a meal of that day which left that kind of scrap. If several
  did, picking the right one is only tested.
- Each claim that she makes follows from her reading of a scrap that she has been shown. Her
  "It ate ..." claims are exactly the dishes on her menu.
- After any digs, challenges, suggestions and undos, she explains every kind of scrap in every dug
  dropping by a dish on her menu, and every dish on it has a scrap behind it.
- Her story of a scrap follows the food web, and puts the dish in a place where it's found. That
  meal would leave no kind of scrap that the dropping lacks, but it might leave more of a kind than
  there are.
- She accepts a suggestion exactly when some scrap on her table could have come from the dish or its
  belly, and then it's on her menu. Otherwise nothing in her mind changes.
- She remembers the suggestions that she accepted and the challenges that she gave way to, apart
  from those to a favorite and those that you took back. She sets one aside only if it can't fit
  with the scraps and the newer ones that she heeds.
- Her menu heeds all that she hasn't set aside, and no shorter one could do that and explain the
  scraps.
- Each suggested dish that she heeds has a different scrap: its hard part or, for a soft dish,
  something from its belly.
- The truth can always win. If you suggest, one after another, dishes whose meals really left scraps
  on her table, she accepts them all and has them all on her menu together.
- If she gives way to a challenge, the claim is gone for as long as she heeds that challenge. If she
  stands firm, she has a scrap that leads to the claim however it's read.
- If she stands firm, a meal that the player really ate leads to the claim. So she never insists on
  a dish that you didn't eat, or on a home where you ate no meal. She can insist on a wrong talent,
  which is only her guess at what that meal took.
- She always gives up a favorite, with no change to her menu or to what else she remembers, and
  never names it as the favorite again, whatever you suggest, unless you take that challenge back.

**Taking a step back**
- Each challenge that she gives way to, and each dish that she accepts, is one step. Digs, and what
  she refuses, are none. An undo removes just the last step, and with none left it changes nothing.
- A line whose words have "undo", or "take" and then "back", is never read as a dig, a challenge or
  a suggestion. Splitting a line into words is only tested.
- After an undo, what she remembers, its order and the favorites that you've denied are as they were
  just before that step. If you haven't dug since the step, so are her menu and all her readings.
- The ending counts a dish on her menu as your word or your fib exactly when you suggested it in a
  step that you haven't taken back. So with every step taken back, it counts none. Telling your word
  from your fib is only tested.

**Where the proofs stop**
- They're about what one meal, night, dig, challenge, suggestion or undo does. Apart from the two
  rules above about a whole line, that your line sets off the right ones, once each, is only tested,
  and so is all that's printed. REVIEWS.md lists lines that are misread.
- They take as given who eats whom, where each food is found, which hard part it has, and what
  follows from a meal, such as the talent that it takes.
- They don't show that the game never crashes, or that the search for a menu ends.
- They rely on three things that are tested, and checked as the game runs: each kind of scrap has
  some food to explain it, she has a reading for each tag, and there's a scrap to hand to each
  suggested dish that she heeds. If one failed, the game would stop.

## What's only tested

- **What's printed.** A referee plays drawn games and reads only their pages. It checks each
  dropping against the meals, that the tag beside each claim is a scrap that the claim follows from,
  that `trace` names each scrap's own meal, her answer for each scrap, the printed menu, each
  challenge, suggestion and undo, the claims' numbers, and the last page's lists, score and verdict.
  With no dig in between, it checks that an undo leaves `lecture` and `scraps` word for word as they
  were before the step. The rest of the wording has only examples.
- **Her choices.** Which story she tells of each tag, which tag a suggested dish takes, which of its
  places she puts a dish in, which home, talent and favorite dish she names, which other claims she
  makes, and that she keeps a menu while it's still a shortest one. She's compared with a slow
  model, on fossils of any size, and challenges and suggestions of every kind. The model has its own
  rule for what follows from a meal, but shares the tables of foods.
- That challenging a favorite makes no difference to her later menus either.
- That if you dig and then undo an earlier step, she has the very menu that she'd have had without
  that step.
- That two weeks which leave the same fossil get the same words from her, whatever is suggested.
- That answering her question does just what asking in one line does, and that any other line is
  read as if she hadn't asked.
- That the first dropping dug up has a scrap in it, if any does.
- **Understanding what's typed,** from the choice of animal to which claim is challenged, which
  dishes are suggested and which day is dug up. The rules above are tried on sentences built from
  the game's own foods and places, and every meal that the diary can write is read back. Other ways
  to write a name have to give the same game as the usual one.
