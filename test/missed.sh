#!/bin/sh
# Tries the built program, $PROGRAM, on a long missed list that has lost one of its texts.
set -eu
. "$(dirname "$0")/helpers.sh"

for number in $(seq 1000); do
  "$PROGRAM" say --expires 0s "Letter $number." 2> /dev/null || [ $? = 3 ]
done
rm .local/state/voice/texts/7

"$PROGRAM" missed --print > list
grep -qx 'You missed 1,000 messages.' list || fail "the count is wrong: $(head -n 1 list)"
grep -qx 'To remove it, forget number 7.' list || fail "the lost text isn't mentioned"
grep '^Letter' list > letters
seq -f 'Letter %.0f.' 1000 -1 1 | grep -vx 'Letter 7.' | diff - letters || fail "a letter is missing"
