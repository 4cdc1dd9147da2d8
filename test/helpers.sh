# Sets up a home in the current folder, with a speech program that writes to the file `heard`.
# That program takes $PACE seconds over a line, and notes in `overlaps` if another is running, or
# if the speaking lock isn't held.
export HOME="$PWD" PACE=0
mkdir -p .config/voice
cat > .config/voice/speak <<'END'
#!/bin/sh
cd "$HOME"
exec 9> sound
flock -n 9 || echo overlap >> overlaps
if flock -n -s .local/state/voice/speaking.lock true; then echo unlocked >> overlaps; fi
read -r line
echo "$line" >> heard
sleep "$PACE"
END
chmod +x .config/voice/speak
: > heard

fail() {
  echo "$*"
  exit 1
}

# Checks the lines that were begun since the last check, and that none overlapped.
expect_heard() {
  [ ! -e overlaps ] || fail "two voices could be heard at once: $(cat overlaps)"
  printf '%s\n' "$@" | diff - heard || fail "the wrong lines were heard"
  : > heard
}

# Waits for up to 30 seconds until a line has begun.
await() {
  for _ in $(seq 1500); do
    if grep -qxF -- "$1" heard; then return; fi
    sleep 0.02
  done
  fail "never heard: $1"
}
