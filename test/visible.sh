#!/bin/sh
# Has Chromium draw the built program's sheets, and checks that all that's on them can be seen.
set -eu

browser=$(command -v chromium || command -v chromium-browser || command -v google-chrome) || {
  echo "Chromium isn't installed" > "$SKIP_FILE"
  exit 0
}

# The narrowest page with the longest caption, and a page that its grid fills.
"$PROGRAM" --width 2 --height 7 --grade medium --seed 18446744073709551615 --out sheets > /dev/null
"$PROGRAM" --width 8 --height 6 --grade easy --seed 1 --out sheets > /dev/null

# A machine that lacks the named fonts falls back on its own, which on Linux are these wide ones.
for sheet in sheets/tents-2x7-*.svg; do
  sed "s/Georgia, 'Liberation Serif'/DejaVu Serif/; s/Helvetica, Arial/DejaVu Sans/" "$sheet" \
    > "${sheet%.svg}-fallback.svg"
done

{
  echo '<!doctype html><meta charset="utf-8"><body>'
  for sheet in sheets/*.svg; do
    printf '<script type="text/plain" data-name="%s">%s</script>' "$sheet" "$(cat "$sheet")"
  done
  printf '<script>%s</script>' "$(cat "$(dirname "$0")/visible.js")"
} > page.html

# Chromium's own sandbox can't start as root. It opens only the page that was written above.
flags="--headless --disable-background-networking --user-data-dir=profile"
[ "$(id -u)" -ne 0 ] || flags="$flags --no-sandbox"
"$browser" $flags --dump-dom page.html > report 2> browser.log

grep -q '<body>6 sheets can be seen</body>' report || { cat report; exit 1; }
