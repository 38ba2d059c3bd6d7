#!/bin/sh
# Tests the output and exit codes of the built program, $PROGRAM. It runs in an empty folder.
set -eu

# Runs a command, saves what it prints in the files out and err, and checks its exit code.
expect_exit() {
  expected_code=$1
  shift
  code=0
  "$@" > out 2> err || code=$?
  if [ "$code" != "$expected_code" ]; then
    echo "$*: expected exit code $expected_code, but got $code: $(cat err)"
    exit 1
  fi
}

expect_text() {
  grep -qF -- "$2" "$1" || { echo "expected '$2' in $1, but got: $(cat "$1")"; exit 1; }
}

printf 'swing\nwait 10\nswing\n' > safe
expect_exit 0 "$PROGRAM" safe
expect_text err '2 misses'

printf 'swing\nwait 116\nswing\n' > unlucky
expect_exit 1 "$PROGRAM" unlucky
expect_text err 'from line 1'

expect_exit 2 "$PROGRAM" missing
expect_text err 'no such file or folder'

expect_exit 0 "$PROGRAM" --help
expect_text out usage

# However the round comes in, and whatever name the picture is given, the round is still there
# afterwards, even if it isn't the one that's played. An old picture is replaced.
ways='named linked redirected piped substituted extended another'
named() { "$PROGRAM" kept -o "$1"; }
linked() { "$PROGRAM" soft -o "$1"; }
redirected() { "$PROGRAM" -o "$1" < kept; }
piped() { cat kept | "$PROGRAM" -o "$1"; }
substituted() { cat kept | "$PROGRAM" /dev/stdin -o "$1"; }
extended() { { cat kept; echo 'wait 90, putt out'; } | "$PROGRAM" -o "$1"; }
another() { echo swing | "$PROGRAM" -o "$1"; }

lost=
for way in $ways; do
  for name in kept ./kept "$PWD/kept" soft hard; do
    cp safe kept; ln -sf kept soft; ln -f kept hard
    code=0
    $way "$name" 2> err || code=$?
    if [ "$code" != 2 ] || ! cmp -s safe kept || ! cmp -s safe "$name"; then
      lost="$lost $way:$name"
    fi
  done

  cp safe kept
  echo '<svg/>' > other
  expect_exit 0 $way other
  expect_text other '</svg>'
done
[ -z "$lost" ] || { echo "the round wasn't protected from:$lost"; exit 1; }

# An empty file has nothing to lose, so any round can be drawn into it, even an empty one.
for round in safe /dev/null; do
  : > blank
  expect_exit 0 "$PROGRAM" -o blank < $round
  expect_text blank '</svg>'
done

# But not if it's the file that the round was named by.
: > blank
expect_exit 2 "$PROGRAM" blank -o blank
expect_text err overwrite

# Pipes, devices and the standard streams aren't replaced, so it doesn't matter what they hold.
mkfifo pipe
timeout 60 cat pipe > piped &
expect_exit 0 "$PROGRAM" safe -o pipe
wait
expect_text piped '</svg>'

expect_exit 0 "$PROGRAM" safe -o /dev/null

for stream in /dev/stdout /dev/stderr /dev/fd/1 /dev/fd/2; do
  echo 'An earlier line' > log
  "$PROGRAM" safe -o "$stream" >> log 2>&1
  expect_text log 'An earlier line'
  expect_text log '</svg>'
done

# But a stream that leads to the very round that's being played is refused.
cp safe kept
expect_exit 2 sh -c 'cat kept | "$PROGRAM" -o /dev/stdout >> kept'
expect_text err 'overwrite the round'
cmp safe kept
