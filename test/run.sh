#!/bin/sh
# Tests the output and exit codes of the built program, $PROGRAM. It runs in an empty folder.
set -eu

. "$(dirname "$0")/helpers.sh"

cp "$(dirname "$0")/../examples/handshake.timers" .
expect_exit 0 "$PROGRAM" --trace handshake.timers
head -n 6 out > firings
diff - firings <<'END'
tick 30 (counter 4294967276): resend
tick 60 (counter 10): resend
tick 90 (counter 40): reply
tick 1090 (counter 1040): heartbeat
tick 2090 (counter 2040): heartbeat
The list and the wheel agree on 5 firings in 2,100 ticks.
END

printf 'start \377 1\n' > latin1
expect_exit 2 "$PROGRAM" latin1
expect_text err "isn't UTF-8"

# A run that's interrupted keeps its trace, and gives no verdict.
printf 'start a 1\ntick\ntick 6000000000\n' > endless
expect_exit 124 timeout -s INT -k 10 2 "$PROGRAM" --trace endless
echo 'tick 1 (counter 1): a' | diff - out

# A reader that goes away ends the run quietly, as SIGPIPE does.
printf 'repeat a 1\njump 1000000\n' > long
expect_exit 0 env --default-signal=PIPE \
  sh -c '{ "$PROGRAM" --trace long; echo $? > code; } | head -n 1'
echo 141 | diff - code
diff /dev/null err

# Failures that are the fault of neither the script nor the C module.
awk 'BEGIN { for (i = 1000000; i > 0; i--) print "start t" i, i }' > million
expect_exit 102 env STET_MEMORY=100MB "$PROGRAM" million
expect_text err 'understudy: the work ran out of memory'
diff /dev/null out

printf 'start a 5\ntick 9\n' > sound
expect_exit 101 sh -c 'ulimit -f 100; "$PROGRAM" sound'
expect_text err 'understudy: the C module failed before the first line'

cp "$PROGRAM" without_module
expect_exit 2 ./without_module sound
expect_text err 'is missing'

expect_exit 2 env STET_MEMORY=plenty "$PROGRAM" sound
expect_text err STET_MEMORY

# README.md has a row for each exit code that the tests have seen.
for code in 0 1 2 3 4 101 102 141; do
  grep -q "^| $code |" "$(dirname "$0")/../README.md" || { echo "README.md lacks $code"; exit 1; }
done

if [ -w /dev/full ]; then
  expect_exit 3 sh -c '"$PROGRAM" handshake.timers > /dev/full'
  expect_text err 'the output is incomplete'

  for script in handshake.timers long; do
    expect_exit 3 sh -c '"$PROGRAM" --trace "$0" > /dev/full' "$script"
    expect_text err 'the output is incomplete'
  done

  printf 'budget 1\nstart a 1\ntick\n' > over
  expect_exit 4 "$PROGRAM" over
  expect_exit 3 sh -c '"$PROGRAM" over > /dev/full'

  # A warning that can't be written changes neither the output nor the exit code.
  echo 'cancel idel' > misspelled
  expect_exit 0 sh -c '"$PROGRAM" misspelled 2> /dev/full'
  expect_text out 'agree on 0 firings'
fi

expect_exit 0 "$PROGRAM" --help
expect_text out usage
