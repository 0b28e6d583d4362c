#!/bin/sh
# Runs the built program with real child processes. Each "scan" here is its own text.
set -eu

fail() { echo "$*"; cat stdout stderr; exit 1; }

expect_exit() {
  expected=$1
  shift
  code=0
  "$@" > stdout 2> stderr || code=$?
  [ "$code" = "$expected" ] || fail "$*: expected exit code $expected, but got $code"
}

expect_text() { grep -qF -- "$2" "$1" || fail "expected '$2' in $1"; }

reader() { printf '#!/bin/sh\n%s\n' "$2" > "$1"; chmod +x "$1"; }

printf 'जिल्ला प्रशासन कार्यालय\n१५ दिन भित्र\n' > page

expect_exit 0 "$PROGRAM" read -o voted -r 'a=sed s/दिन/दीन/' -r 'b=sed 1d' -r c=cat page
expect_text stdout 'page: 0 doubtful passages, read by a, b, c'
cmp page voted/text/page.txt

# None of these ways of failing gets a vote.
reader crash 'echo जिल्ला; kill -SEGV $$'
reader garble 'printf "a\377"'
reader hang 'sleep 60'
reader leave 'echo जिल्ला; sleep 60 &'
expect_exit 1 "$PROGRAM" read -o failed --timeout 5s -r a=./crash -r b=./garble -r c=./hang \
  -r d=./leave -r e=true -r f=yes page
expect_text stderr 'a has no vote: it was killed by signal 11'
expect_text stderr "b has no vote: its output isn't UTF-8"
expect_text stderr 'c has no vote: it ran past --timeout'
expect_text stderr 'd has no vote: it left a process running'
expect_text stderr 'e has no vote: it returned no text'
expect_text stderr 'f has no vote: it printed more than --max-bytes'
[ ! -e failed/text/page.txt ] || fail 'a page that nobody read was written'

# A scan that's far larger than a pipe reaches a reader whole, and another needn't read it all.
head -c 50000000 /dev/zero > large
expect_exit 0 "$PROGRAM" read -o piped -r 'a=wc -c' -r 'b=echo 50000000' large
expect_text stdout 'large: 0 doubtful passages, read by a, b'

expect_exit 2 "$PROGRAM" read -o typo -r a=cat -r b=./missing page
expect_text stderr "reader b: can't run ./missing"

# Waits for up to 20 seconds for a command to succeed.
eventually() {
  for _ in $(seq 200); do
    if "$@"; then return; fi
    sleep 0.1
  done
  fail "gave up waiting for: $*"
}

is_gone() { ! grep -qs '^State:.[^Z]' "/proc/$1/status"; }

# However the program is stopped, nothing that a reader started runs on.
reader slow 'trap "touch cleaned; exit 1" TERM; sleep 60 & echo $! > helper; wait'
for signal in TERM KILL; do
  rm -f helper
  "$PROGRAM" read -o stopped -r a=cat -r b=./slow page > stdout 2> stderr &
  program=$!
  eventually test -s helper
  kill -s "$signal" "$program"
  if wait "$program"; then fail "it exited with 0 after SIG$signal"; fi
  eventually is_gone "$(cat helper)"
  [ -e cleaned ] || fail 'the reader had no chance to clean up'
  [ ! -e stopped/text/page.txt ] || fail 'an interrupted page was written'
done
