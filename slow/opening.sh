#!/bin/sh
# Times the built page as it opens a Star bud that's been rubbed for a minute, and the largest
# flowers with all the ink that they hold. It takes some minutes. Run it from the project's top
# after changing how ink is drawn. Any arguments are passed to Chromium.
set -eu
mkdir -p tmp
stet build

stet eval site/src/recipe.tests -v 'for text in saved_full_of_ink() { Console.print(text) }' |
  sed -n 's/^ *printed "\(.*\)"$/\1/p' |
  tr -d '\\' > tmp/full-flowers.jsonl

node slow/opening.mjs site/tmp/site tmp/full-flowers.jsonl "$@"
