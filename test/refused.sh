#!/bin/sh
# Names one new file for both outputs, in every two of several ways, and tries the other refusals
# with outputs that are new and old. A refused run has to leave every file as it was.
set -eu

mkdir work work/sub
cd work
printf '[Events]\nFormat: Start, End, Text\nDialogue: 0:00:01.00,0:00:02.00,Hello\n' > in.ass
echo 'not a script' > bad.ass
echo old > old
ln -s . here
ln -s new link
ln -s ../link sub/link

snapshot() { ls -Ai . sub; cat in.ass bad.ass old; }
before=$(snapshot)

refused() {
  expected=$1
  shift
  code=0
  "$PROGRAM" "$@" > /dev/null 2>&1 || code=$?
  if [ "$code" != "$expected" ] || [ "$(snapshot)" != "$before" ]; then
    echo "$*: exit $code, expected $expected with no file created or changed"
    exit 1
  fi
}

set -- new ./new sub/../new "$PWD/new" here/new link sub/link
for track; do
  for list; do refused 2 in.ass -o "$track" --gave-way "$list"; done
done

for track in new old; do
  refused 1 bad.ass -o "$track" --gave-way list
  refused 2 missing.ass -o "$track" --gave-way list
  refused 2 in.ass -o "$track" --gave-way in.ass
  refused 2 in.ass -o "$track" --gave-way list --lines 0
  refused 2 in.ass -o "$track" --gave-way list --width 0
done

# New files that only have the same name are apart.
"$PROGRAM" in.ass -o link --gave-way sub/new
grep -qx Hello new
grep -q '^from' sub/new
