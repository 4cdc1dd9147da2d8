#!/bin/sh
# Tries the built program, $PROGRAM, on a very long book, a huge sentence and a crowd of copies.
set -eu
. "$(dirname "$0")/helpers.sh"

# This book is over 5 MB, which is longer than War and Peace.
seq -f 'This is sentence %.0f of a book that goes on and on.' 100000 > book
PACE=0.05 "$PROGRAM" say --urgency low --title Saga < book &
await "$(sed -n 5p book)"
kill -TERM $!
wait $! || true
"$PROGRAM" missed --print | grep -q 'resume number 1' || fail "the book isn't in the missed list"
PACE=0.05 "$PROGRAM" resume &
await "$(sed -n 30p book)"
kill -TERM $!
wait $! || true

# This waits for the book's last speech program to end.
"$PROGRAM" say Done.
grep -v -e 'Back to Saga' -e Done heard | uniq > sentences
head -n "$(wc -l < sentences)" book | diff - sentences || fail "a sentence was skipped"
: > heard

# A sentence that doesn't fit in a pipe arrives whole.
yes word | head -n 40000 | "$PROGRAM" say
expect_heard "$(yes word | head -n 40000 | paste -s -d ' ')"

copies=
for number in $(seq 100); do
  "$PROGRAM" say "Start $number." "End $number." &
  copies="$copies $!"
done
for copy in $copies; do wait "$copy"; done
[ ! -e overlaps ] || fail "two voices spoke at once"
paste -d ' ' - - < heard | sort -k 2n > messages
for number in $(seq 100); do echo "Start $number. End $number."; done | diff - messages
