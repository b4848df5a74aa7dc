#!/bin/sh
# Has the built program save on a real disk, with links and pipes in its way.
set -eu

expect_refused() {
  message=$1 code=0
  shift
  "$PROGRAM" "$@" > printed 2> said || code=$?
  [ $code -eq 3 ] && [ ! -s printed ] && [ "$(cat said)" = "tents: $message" ] || {
    echo "$*: exited with $code, and said: $(cat said)"
    exit 1
  }
}

page=tents-page-210x297-8x8-hard-1
"$PROGRAM" --paper a4 --seed 1 --out first > /dev/null

# A repeated command doesn't even put the same bytes in a new file.
ls -i first > before
"$PROGRAM" --paper a4 --seed 1 --out first > /dev/null
ls -i first | diff before -

for file in $page.svg $page-key.svg; do
  for occupy in mkfifo "ln -s nowhere" "ln -s $file" "ln -s ../first/$file"; do
    mkdir taken
    $occupy taken/$file
    expect_refused \
      "\"taken/$file\" already exists, and isn't what this run would save. Remove it, or use another folder." \
      --paper a4 --seed 1 --out taken
    [ "$(ls -A taken)" = $file ] || { echo "$occupy: something was saved"; exit 1; }
    rm -r taken
  done
done

# 2 by 2 has no hard puzzle, so a run that started to look for one would exit with 1.
touch afile
for occupy in touch mkfifo "ln -s afile" "ln -s /dev/null" "ln -s nowhere"; do
  $occupy blocked
  for folder in blocked blocked/ blocked/sheets blocked/maps/june; do
    for paper in "" "--paper a4"; do
      expect_refused "can't save in $folder, since blocked isn't a folder" \
        $paper --width 2 --out $folder
    done
  done
  rm blocked
done

ln -s first linked
for folder in linked linked/ linked/maps/june linked/../beside new//sheets/ "$PWD/whole" .; do
  "$PROGRAM" --seed 1 --out "$folder" > /dev/null
  rm "$folder/tents-8x8-hard-1.svg"
done
