#!/bin/sh
# Tries the built program, $PROGRAM, with real processes, locks and signals.
set -eu
. "$(dirname "$0")/helpers.sh"

"$PROGRAM" say 'One. $(Two) --three.'
expect_heard 'One.' '$(Two) --three.'

# A killed copy's speech program ignores SIGTERM, and the next copy still waits for its end.
sed -i '2i trap "" TERM' .config/voice/speak
PACE=60 "$PROGRAM" say Book. &
await Book.
kill -KILL $!
"$PROGRAM" say Mail.
expect_heard Book. Mail.

# A speech program that exits with 0 when it's cut off hasn't finished its sentence.
sed -i 's/trap "" TERM/trap "exit 0" TERM/' .config/voice/speak
PACE=2 "$PROGRAM" say --urgency low --title Kim One. Two. &
await One.
"$PROGRAM" say --urgency urgent Eggs.
wait $!
expect_heard One. Eggs. 'Back to Kim.' One. Two.

# Ctrl-Z hands the voice to the others, and really suspends the copy.
PACE=2 "$PROGRAM" say --title Kim One. &
await One.
kill -TSTP $!
"$PROGRAM" say --urgency low Mail.
grep -q '^State:.*stopped' /proc/$!/status || fail "the copy wasn't suspended"
kill -CONT $!
wait $!
expect_heard One. Mail. 'Back to Kim.' One.

# Without a script of the user's it runs espeak-ng, and says so if that's missing too.
mkdir bin
mv .config/voice/speak speak
code=0
PATH="$PWD/bin" "$PROGRAM" say Lost. 2> errors || code=$?
[ "$code" = 1 ] && grep -q 'install espeak-ng' errors || fail "exit code $code: $(cat errors)"
"$PROGRAM" missed --print | grep -qx Lost. || fail "the message isn't in the missed list"
mv speak bin/espeak-ng
PATH="$PWD/bin:$PATH" "$PROGRAM" say Found.
expect_heard Found.

# A script that he hasn't made executable, or a link that leads nowhere, doesn't silence everything.
printf '#!/bin/sh\nexit 1\n' > .config/voice/speak
PATH="$PWD/bin:$PATH" "$PROGRAM" say Plain.
ln -sf nowhere .config/voice/speak
PATH="$PWD/bin:$PATH" "$PROGRAM" say Dangling.
expect_heard Plain. Dangling.
