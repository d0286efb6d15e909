#!/bin/sh
# Redraws the examples' thumbnails. Run it from the project's top after changing how they look.
# Any arguments are passed to Chromium.
set -eu
mkdir -p tmp

for name in fiddleheads peacock lace; do
  stet eval site/src/state/commands.stet -v "Console.print(picture_of(Example.$name.made()).text())" |
    sed -n 's/^ *printed "\(.*\)"$/\1/p' |
    sed 's/\\"/"/g; s/\\n//g' > "tmp/$name.svg"
  echo "<body style='margin: 0'><img src='$name.svg' width='200'>" > tmp/thumbnail.html
  chromium --headless --hide-scrollbars --default-background-color=00000000 --window-size=200,200 \
    --screenshot="site/public/examples/$name.png" "$@" tmp/thumbnail.html
done
