#!/bin/sh
# Times the built page, with no GPU, as it's drawn on and squeezed with the pattern showing. It
# takes some minutes. Run it from the project's top after changing the pattern or how ink is drawn.
set -eu
stet build
node slow/inking.mjs site/tmp/site
