#!/bin/sh
# Has Chromium draw the built program's sheets, and checks that all that's on them can be seen.
set -eu

browser=$(command -v chromium || command -v chromium-browser || command -v google-chrome) || {
  echo "Chromium isn't installed" > "$SKIP_FILE"
  exit 0
}

# The narrowest sheet with the longest caption, and a sheet that its grid fills.
"$PROGRAM" --width 2 --height 7 --grade medium --seed 18446744073709551615 --out sheets > /dev/null
"$PROGRAM" --width 8 --height 6 --grade easy --seed 1 --out sheets > /dev/null

forty() { for _ in $(seq 40); do printf %s "$1"; done; }

# Whole pages on the narrowest papers: a block that fills all its room, the longest captions that
# the narrowest blocks can have, and the widest and tallest names.
"$PROGRAM" --paper 140x140 --width 19 --height 11 --grade easy --seed 1 --name "$(forty W)" \
  --out sheets > /dev/null
"$PROGRAM" --paper 148x140 --width 9 --height 11 --grade medium --seed 18446744073709551615 \
  --also 9x10-medium-18446744073709551615 --name "$(forty ‱)" --out sheets > /dev/null
"$PROGRAM" --paper 140x140 --width 5 --height 2 --grade easy --seed 1 --name "$(forty Ю)" \
  --out sheets > /dev/null
"$PROGRAM" --paper 140x140 --width 5 --height 2 --grade easy --seed 2 --name "$(forty ™)" \
  --out sheets > /dev/null
"$PROGRAM" --paper 140x140 --width 5 --height 2 --grade easy --seed 3 --name "ẲẨỂ ȚȘ Ựợ ʻʼ" \
  --out sheets > /dev/null
accents=$(forty "$(printf '\314\201')" | head -c 60)
"$PROGRAM" --paper a5 --width 8 --height 4 --grade easy --seed 1 --also 7x9-medium-2 \
  --also 5x11-hard-3 --name "Pine Ho${accents}w" --out sheets > /dev/null

# A machine that lacks the named fonts falls back on its own, which on Linux are these wide ones.
for sheet in sheets/tents-2x7-*.svg sheets/tents-page-*.svg; do
  sed "s/Georgia, 'Liberation Serif'/DejaVu Serif/; s/Helvetica, Arial/DejaVu Sans/" "$sheet" \
    > "${sheet%.svg}-fallback.svg"
done

{
  echo '<!doctype html><meta charset="utf-8"><body>'
  for sheet in sheets/*.svg; do
    printf '<script type="text/plain" data-name="%s">%s</script>' "$sheet" "$(cat "$sheet")"
  done
  printf '<script>%s</script>' "$(cat "$(dirname "$0")/visible.js")"
} > page.html

# Chromium's own sandbox can't start as root. It opens only the page that was written above.
flags="--headless --disable-background-networking --user-data-dir=profile"
[ "$(id -u)" -ne 0 ] || flags="$flags --no-sandbox"
"$browser" $flags --dump-dom page.html > report 2> browser.log

grep -q '<body>30 sheets can be seen</body>' report || { cat report; exit 1; }
