# Whichever call into C hangs, all the firings before it are in a file or a pipe a second later, and
# stopping the run then adds nothing.

# This run makes every kind of call into C.
busy='budget 99; repeat a 1; start b 9; on a postpone b 1; tick; jump 2; cancel b'
call_count=26
expect_exit 0 run_faulty "counter $((hang_base + call_count + 1)); $busy"
if grep 'hung after' err; then echo "the run makes over $call_count calls"; exit 1; fi

# Takes "file" or "pipe", and the number of the call that hangs.
expect_trace_at_hang() (
  mkdir "$1-$2"
  cd "$1-$2"
  with_line_breaks "counter $((hang_base + $2)); $busy" > script
  if [ "$1" = pipe ]; then
    mkfifo output
    cat output > out &
  else
    ln -s out output
  fi

  : > err
  ../faulty --trace script > output 2> err &
  program=$!
  for _ in $(seq 150); do grep -q 'hung after' err && break; sleep 0.2; done
  sleep 1
  cp out before_stop
  kill "$program"
  wait

  firings=$(sed -n 's/.*hung after firings: //p' err)
  [ -n "$firings" ] || { echo "call $2 didn't hang: $(cat err)"; exit 1; }
  for tick in $(seq "$firings"); do
    echo "tick $tick (counter $((hang_base + $2 + tick))): a"
  done > expected
  diff expected before_stop && diff expected out || { echo "in a $1, at call $2"; exit 1; }
)

for kind in file pipe; do
  checks=
  for call in $(seq "$call_count"); do
    expect_trace_at_hang "$kind" "$call" > "$kind-$call.log" 2>&1 &
    checks="$checks $!"
  done

  has_failed=false
  for check in $checks; do wait "$check" || has_failed=true; done
  if $has_failed; then cat "$kind"-*.log; exit 1; fi
done
