#!/bin/sh
# Puts the script, the track and the list in every mix of three files, each by name or by a stream.
# A run has to leave all three, or else be refused because it would replace one with another.
set -eu

cat > script.ass <<'END'
[Events]
Format: Start, End, Style, Text
Dialogue: 0:00:01.00,0:00:02.00,Default,Hello
Dialogue: 0:00:01.00,0:00:02.00,Sign,Exit
END

check() {
  read_by=$1 track_by=$2 track=$3 list_by=$4 list=$5
  cp script.ass a
  : > b
  : > c

  expected=0
  case "$track_by $track" in "-o a" | "-o $list") expected=2 ;; esac
  case "$list_by $list" in "--gave-way a" | "--gave-way $track") expected=2 ;; esac

  command="$read_by a $track_by $track $list_by $list"
  code=0
  eval "\"\$PROGRAM\" --lines 1 $command" > /dev/null 2>&1 || code=$?
  if [ "$code" != "$expected" ] || ! grep -q '^Dialogue' a; then
    echo "$command: exit $code, expected $expected with the script kept"
    exit 1
  fi

  if [ "$code" = 0 ] && ! { grep -qx Hello "$track" && grep -q 'whole.*Exit' "$list"; }; then
    echo "$command: an output was lost"
    exit 1
  fi
}

for read_by in '' '- <'; do
  for track_by in -o '>>'; do
    for list_by in --gave-way '2>>'; do
      for track in a b; do
        for list in a b c; do
          check "$read_by" "$track_by" "$track" "$list_by" "$list"
        done
      done
    done
  done
done
