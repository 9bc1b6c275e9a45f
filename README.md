# Timer Wheel Understudy

Runs a script of timers on an older C module's sorted list, and on the hierarchical timing wheel
that's meant to replace it. Both go by the C module's wrapping 32-bit tick counter. It compares what
they fire on every tick, and reports the work saved and the first mismatch.

Build it with `stet build`, which needs a C compiler. Keep tmp/main.foreign beside tmp/main.

    $ tmp/main --trace examples/handshake.timers
    tick 30 (counter 4294967276): resend
    tick 60 (counter 10): resend
    tick 90 (counter 40): reply
    tick 1090 (counter 1040): heartbeat
    tick 2090 (counter 2040): heartbeat
    The list and the wheel agree on 5 firings in 2,100 ticks.
    Steps of work: list 127, wheel 134, saved none.

A few timers are no trouble for a list. A server with 5,000 connections is:

    $ examples/server.sh | tmp/main
    The list and the wheel agree on 51,991 firings in 110,000 ticks.
    Steps of work: list 307,520,540, wheel 553,036, saved 306,967,504 (99.8%).

A step is linking or unlinking a timer, comparing a deadline in the list, or searching the wheel's
bitmap for its next bucket. The list is searched from its earliest deadline.

The run stops at the first mismatch. This is the first example, with the list broken so that it
puts a new timer ahead of others with the same deadline:

    The first mismatch is at tick 90 (counter 40), during line 12:
      the list fired resend
      the wheel fired reply
    They agreed on 2 firings before that.

The exit code is 0 if they agree, 1 at a mismatch, 2 if the script or the command line is wrong or
can't be read, and 3 if output was lost.

## Scripts
A script has one command on each line, and `#` starts a comment. A name is any one word.

| Command | What it does |
|-|-|
| `counter READING` | Sets where the counter starts, which is otherwise 0. It has to come first |
| `start NAME DELAY` | Sets a timer to fire once, in place of any earlier setting |
| `repeat NAME PERIOD` | The same, to fire every PERIOD ticks |
| `cancel NAME` | Stops a timer, if it's pending |
| `on NAME OPERATION` | From here on, does a `start`, a `repeat` or a `cancel` each time NAME fires |
| `tick [COUNT]` | Advances the clock one tick at a time, once or COUNT times |
| `jump COUNT` | Advances the clock all at once |

A delay or a period is from 1 to 2,147,483,647 ticks. In an `on`, it counts from the tick of the
firing, even in the middle of a jump.

## What's proved
These hold of the wheel for every call that returns, whatever the counter reads, across its wrap too:
- A timer fires exactly when its delay or period has passed. None is early, late or lost.
- A canceled timer doesn't fire unless it's set again, and a restarted one forgets its old deadline.
- Timers that are due on the same tick fire in the order they were set.
- A jump gives the same next firing as advancing one tick at a time, and leaves the same timers
  pending in the same order, whatever is started or canceled between firings.

It's also proved that the comparison accepts two answers only if they're the same.

## What's only tested
The C module, which runs in a sandboxed process of its own; reading scripts; giving both sides the
same operations and asking both after each move of the clock; the counts of steps; the report; and
that the wheel neither panics nor hangs. The tests compare the whole run with a plain model that has
no wrap and no jumps. Timer numbers and the types of C's answers are checked at run time.

## Where things are
- legacy/ is the older module, in plain C. src/legacy.stet and src/legacy.c connect it.
- src/wheel.stet is the wheel. src/buckets.stet explains its six levels, and why ties keep their order.
- src/compare.stet runs the two side by side, and src/jumping.stet proves the rule about jumps.
