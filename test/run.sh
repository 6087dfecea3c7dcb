#!/bin/sh
# Plays the built program, $PROGRAM, in an empty folder.
set -eu

expect_text() {
  grep -qF -- "$1" out || { echo "expected '$1', but the game ended with:"; tail -n 20 out; exit 1; }
}

# The game in README.md.
printf '%s\n' 'T. rex' 'go to the river and eat a fish that ate a snail' sleep \
  'eat a frog that ate a snail' skip 'dig' 'I ate frogs' 'challenge fish' undo 'trace a1' \
  reveal | "$PROGRAM" --seed 1 > out
expect_text '  A2     a spiral shell (from a snail inside a fish, she says)'
expect_text "   1. It ate fish. I'd bet my hat on it. [A1: shiny scale]"
expect_text '   2. It swallowed snails only by accident. Blame the fish. [A2: spiral shell]'
expect_text 'Dishes she found: 2 of 2.'
expect_text 'She rightly took your word for: frogs.'
expect_text 'The menu: snails and fish.'
expect_text 'You take back your challenge to claim 1.'
expect_text 'THE END'

# Bytes that aren't text do no harm, and never reach the terminal.
printf '\033[2J\377dragon\neat \033[31mrocks\000\n' | "$PROGRAM" > out
expect_text 'Monday'
if grep -q "$(printf '\033')" out; then echo "an escape character was echoed"; exit 1; fi

# A glutton eats 14,000 meals, digs up every dropping and challenges every claim. Then it tells
# her all that it ate, and some fibs, and challenges every claim again.
foods='figs, nuts, berries, pine cones, lilies, eggs, beetles, snails, clams, crabs, fish, sharks,'
foods="$foods lizards, turtles, crocodiles, duckbills, raptors, a rex, birds, frogs,"
gluttons_week() {
  echo 1
  for _ in $(seq 7); do
    for _ in $(seq 100); do printf 'eat %s ' "$foods"; done
    echo sleep
  done
}
{
  gluttons_week
  for _ in $(seq 6); do echo dig; done
  seq 60
  echo "I ate $foods shrews, squid, ammonites, pterosaurs, longnecks and a Triceratops"
  seq 90
  echo "I ate $foods"
  echo reveal
} | "$PROGRAM" --seed 1 > out
expect_text 'Dropping G:'
expect_text 'Dishes she found: 20 of 20.'
expect_text 'THE END'
if grep -q '.\{79\}' out; then echo "a line is too wide:"; grep -m 1 '.\{79\}' out; exit 1; fi

# It argues both before and after the digs, and takes it all back. She's left as if it never had.
{
  gluttons_week
  echo "I ate $foods"
  seq 60
  for _ in $(seq 6); do echo dig; done
  echo "I ate $foods"
  yes undo | head -n 101
  printf '%s\n' scraps reveal
} | "$PROGRAM" --seed 1 > out
expect_text 'Take back what?'
{ gluttons_week; yes dig | head -n 6; printf '%s\n' scraps reveal; } | "$PROGRAM" --seed 1 > silent
last_pages() { tail -n "+$(grep -nx 'Dropping A:' "$1" | tail -n 1 | cut -d: -f1)" "$1"; }
[ "$(last_pages out)" = "$(last_pages silent)" ] || { echo "a step left its mark"; exit 1; }

# One line of 60,000 sentences, and one meal nested 50,000 deep, are read without a long wait.
{
  echo 1
  yes 'a raptor chases me, I run from the volcano, I get out of bed,' | head -n 20000 | tr '\n' ' '
  printf '\neat '
  yes 'a worm with' | head -n 50000 | tr '\n' ' '
  yes 'inside' | head -n 50000 | tr '\n' ' '
  printf '\ndiary\n'
} | timeout 60 "$PROGRAM" --seed 1 > out
grep -qx '  Monday: a worm' out || { echo "the long lines were misread:"; tail -n 5 out; exit 1; }

# So is a line of 80,000 clauses that each look back to an animal, or ahead past "so I".
{
  echo 1
  yes 'I kill a frog and eat its meat,' | head -n 20000 | tr '\n' ' '
  yes 'so I sleep' | head -n 20000 | tr '\n' ' '
  yes 'so I dream' | head -n 20000 | tr '\n' ' '
  echo
} | timeout 60 "$PROGRAM" --seed 1 > out
expect_text 'Tuesday'
if grep -q -e 'You eat a duckbill' -e Wednesday out; then echo "the long line was misread"; exit 1; fi

# And so is a line that suggests 40,000 dishes, each of which can be taken back.
{
  printf '%s\n' 1 'eat a fig' skip
  yes 'No, what about figs and a shrew with a fig inside?' | head -n 20000 | tr '\n' ' '
  echo
  yes undo | head -n 40001
} | timeout 60 "$PROGRAM" --seed 1 > out
[ "$(grep -c 'just about to say so' out)" = 40000 ] || { echo "some suggestions were lost"; exit 1; }
[ "$(grep -c '^You take back' out)" = 40000 ] || { echo "some steps were lost"; exit 1; }

# And one that says "how about" 40,000 times before it comes to a food.
{
  printf '%s\n' 1 'eat a fig' skip
  yes 'how about' | head -n 40000 | tr '\n' ' '
  echo shrews
} | timeout 60 "$PROGRAM" --seed 1 > out
expect_text 'The menu: shrews.'

# A line that says 40,000 times that I sleep is one night, and 20,000 figs that are all found before
# any is eaten are 20,000 meals.
{
  echo 1
  yes 'I go to bed and sleep.' | head -n 20000 | tr '\n' ' '
  echo
  yes 'I find a fig.' | head -n 20000 | tr '\n' ' '
  yes 'I eat the fig.' | head -n 20000 | tr '\n' ' '
  printf '\n%s\n' 'skip'
} | timeout 60 "$PROGRAM" --seed 1 > out
expect_text 'Tuesday, day 2'
if grep -q -e uneaten -e Wednesday out; then echo "the long week was misread"; exit 1; fi
[ "$(grep -c '^You eat a fig' out)" = 20000 ] || { echo "the figs were miscounted"; exit 1; }

# Her question can be answered with 20,000 dishes, and "take" can be that far from its "back".
{
  printf '%s\n' 1 'eat a fig' skip 'I ate'
  yes 'figs and shrews,' | head -n 10000 | tr '\n' ' '
  echo
  yes 'take challenge 6,' | head -n 20000 | tr '\n' ' '
  echo back
} | timeout 60 "$PROGRAM" --seed 1 > out
[ "$(grep -c 'just about to say so' out)" = 20000 ] || { echo "the answer was misread"; exit 1; }
expect_text 'UNDO, by itself'
