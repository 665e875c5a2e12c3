#!/bin/sh
# Tests the built program, $PROGRAM, on real files and pipes. It runs in an empty folder.
set -eu

cat > in.ass <<'END'
[Events]
Format: Start, End, Style, Text
Dialogue: 0:00:01.00,0:00:02.00,Default,Well, hello
END
printf '1\n00:00:01,000 --> 00:00:02,000\nWell, hello\n\n' > expected.srt

"$PROGRAM" in.ass -o out.srt
diff expected.srt out.srt

"$PROGRAM" - < in.ass | diff expected.srt -

# A link to the input is still the input.
ln -s in.ass link.srt
code=0
"$PROGRAM" in.ass -o link.srt 2> err || code=$?
test "$code" = 2
grep -q 'is the input' err
grep -q Dialogue in.ass

# Here the sign gives way. No track is written if the list can't be, even on standard error.
cp in.ass crowded.ass
echo 'Dialogue: 0:00:01.00,0:00:02.00,Sign,Exit' >> crowded.ass
if [ -c /dev/full ]; then
  code=0
  "$PROGRAM" crowded.ass --lines 1 -o unlisted.srt 2> /dev/full || code=$?
  test "$code" = 3
  test ! -e unlisted.srt

  # The same goes for the warning that a cue is too wide.
  code=0
  "$PROGRAM" in.ass --width 1 -o unwarned.srt 2> /dev/full || code=$?
  test "$code" = 3
  test ! -e unwarned.srt
fi

# A file that standard input comes from is the input too.
code=0
"$PROGRAM" - -o in.ass < in.ass 2> err || code=$?
grep -q Dialogue in.ass
test "$code" = 2

# The list can't replace the file that standard output goes to.
code=0
"$PROGRAM" in.ass --gave-way both > both 2> err || code=$?
test "$code" = 2

# Outputs that are named as streams replace nothing, so they may share a file.
"$PROGRAM" in.ass -o /dev/stdout > log 2>&1
diff expected.srt log
