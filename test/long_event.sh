#!/bin/sh
# Wraps one event of 100,000 words. Each run takes about 50 ms, and minutes if it tries every width
# or every pair of breaks.
set -eu

write_script() {
  awk -v style="$1" -v word="$2" 'BEGIN {
    printf "[Events]\nFormat: Start, End, Style, Text\nDialogue: 0:00:01.00,0:00:02.00,%s,", style
    for (i = 0; i < 100000; i++) printf "%s", word
    print ""
  }' > in.ass
}

run() { timeout 10 "$PROGRAM" in.ass --width 42 -o out.srt --gave-way list "$@" 2> warnings; }

check_dialogue() {
  word=$1 half=$2 line=$3 line_count=$4
  write_script Default "$word"
  run
  echo "subflat: cue 1 is $half columns wide (script lines: 3)" | diff - warnings
  test "$(wc -l < out.srt)" -eq 5

  run --lines 100000
  test ! -s warnings
  test "$(grep -cx -e "$line" out.srt)" = "$line_count"
}

check_dialogue 'word ' 249999 'word word word word word word word word' 12500
check_dialogue 'word\\N' 249999 word 100000
check_dialogue '東京駅前。' 500000 '東京駅前。東京駅前。東京駅前。東京駅前。' 25000
check_dialogue '- word\\N' 349999 '- word' 100000

write_script Sign 'word '
run
test ! -s out.srt
test "$(grep -c whole list)" = 1
