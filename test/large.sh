#!/bin/sh
# Runs the built program on a heavily typeset three-hour film, of about 545,000 events.
set -eu

# Every four seconds there's a line of dialogue, and a sign of 100 frames on two layers. A logo is
# up for the whole film, and only has room in the last second of each four.
awk '
function time(cs) {
  return sprintf("%d:%02d:%02d.%02d", cs / 360000, cs / 6000 % 60, cs / 100 % 60, cs % 100)
}
function event(layer, start, end, style, text) {
  printf "Dialogue: %d,%s,%s,%s,%s\n", layer, time(start), time(end), style, text
}
BEGIN {
  print "[Events]\nFormat: Layer, Start, End, Style, Text"
  event(0, 0, 2700 * 400, "Sign", "Logo")
  for (scene = 0; scene < 2700; scene++) {
    start = scene * 400
    event(0, start, start + 300, "Default", "Well, line " scene ".")
    for (frame = 0; frame < 100; frame++)
      for (layer = 0; layer < 2; layer++)
        event(layer, start + frame * 4, start + frame * 4 + 4, "Sign",
          "{\\pos(" frame "," layer ")\\frz3\\blur0.6\\c&H112233&}Shop " scene)
  }
}' > film.ass

"$PROGRAM" film.ass -o film.srt --gave-way film.tsv

test "$(grep -c -e '-->' film.srt)" = 5400
test "$(grep -c '^Well, line [0-9]*\.$' film.srt)" = 2700
test "$(grep -c '^\[Shop [0-9]*\]$' film.srt)" = 5400
test "$(grep -c '^\[Logo\]$' film.srt)" = 2700
test "$(grep -c 'part.3.Logo$' film.tsv)" = 2700
test "$(wc -l < film.tsv)" -eq 2701

# At 42 columns nothing here needs wrapping, and at 10 each line of dialogue takes both lines.
"$PROGRAM" film.ass --width 42 -o wide.srt --gave-way wide.tsv
cmp film.srt wide.srt
cmp film.tsv wide.tsv

"$PROGRAM" film.ass --width 10 -o narrow.srt --gave-way narrow.tsv 2> warnings
test ! -s warnings
test "$(grep -c '^.\{11\}' narrow.srt)" = "$(grep -c -e '-->' narrow.srt)"
test "$(grep -c '[0-9]\.$' narrow.srt)" = 2700
test "$(grep -c 'part.*Shop [0-9]*$' narrow.tsv)" = 2700

# Nobody in this film talks over anyone else, so it gets no dashes.
"$PROGRAM" film.ass --dashes -o lone.srt --gave-way lone.tsv
cmp film.srt lone.srt
cmp film.tsv lone.tsv

# Here someone answers each line for its last second. At 16 columns the dash wraps the lines from
# 1000 on, and those cues have no line left for a sign.
awk -F, -v OFS=, '$4 == "Default" {
  split($3, end, ":")
  print $1, sprintf("%s:%s:%05.2f", end[1], end[2], end[3] - 1), $3, $4, "No."
}' film.ass > answers
cat answers >> film.ass
"$PROGRAM" film.ass --dashes --width 16 --lines 3 -o dashes.srt --gave-way dashes.tsv 2> warnings
test ! -s warnings
test "$(grep -c '^-Well' dashes.srt)" = 2700
test "$(grep -c '^-No\.$' dashes.srt)" = 2700
test "$(grep -c '^-' dashes.srt)" = 5400
test "$(grep -c '^Well, line [0-9]*\.$' dashes.srt)" = 2700
test "$(grep -c 'part.*Shop [0-9]*$' dashes.tsv)" = 1700
