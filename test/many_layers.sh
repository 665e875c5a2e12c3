#!/bin/sh
# Runs the built program on 100,000 events of one partly hidden line, as frames in a row and as
# layers that pile up. Each run takes under a second, and minutes if it compares every pair.
set -eu

check() {
  style=$1 layout=$2 expected=$3 odd_tags=${4-}
  awk -v style="$style" -v layout="$layout" -v odd_tags="$odd_tags" '
  function time(cs) {
    return sprintf("%d:%02d:%02d.%02d", cs / 360000, cs / 6000 % 60, cs / 100 % 60, cs % 100)
  }
  BEGIN {
    print "[Events]\nFormat: Start, End, Style, Text"
    for (frame = 0; frame < 100000; frame++)
      printf "Dialogue: %s,%s,%s,%sThe winner is{\\alpha&HFF&} Mia\n",
        time(frame * 4), time(layout == "frames" ? frame * 4 + 4 : 400000), style,
        frame % 2 ? odd_tags : ""
  }' > in.ass

  timeout 20 "$PROGRAM" in.ass -o out.srt
  printf '1\n00:00:00,000 --> 01:06:40,000\n%s\n\n' "$expected" | diff - out.srt
}

for layout in frames layers; do
  check Default "$layout" 'The winner is'
  check Sign "$layout" '[The winner is]'
done

# Every other layer moves, and has to be matched with the dialogue.
check Default layers 'The winner is' '{\\move(1,2,3,4)}'
