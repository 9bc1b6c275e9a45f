# Timer Wheel Understudy

A server keeps its timeouts in a sorted list, written in C, and has outgrown it. This command checks
that a hierarchical timing wheel can take the list's place. It runs a script of timers on both,
compares what they fire on every tick and what they're left with, and reports the work saved and the
first mismatch.

## A first run
Build it with `stet build`, which needs a C compiler. That writes the command to tmp/main, and a
folder, tmp/main.foreign, that has to stay beside it.

This script is examples/handshake.timers:

    # A client resends its hello until the reply comes, and then sends heartbeats.
    counter 4294967246  # 50 ticks before the wrap

    start reply 90
    repeat resend 30
    start give_up 200

    on reply cancel resend  # It's due on the same tick, but was set later.
    on reply cancel give_up
    on reply repeat heartbeat 1000

    tick 100
    jump 2000

It sets three timers, says what happens when `reply` fires, and lets 2,100 ticks pass. Run it with
`--trace` to see each firing:

    $ tmp/main --trace examples/handshake.timers
    tick 30 (counter 4294967276): resend
    tick 60 (counter 10): resend
    tick 90 (counter 40): reply
    tick 1090 (counter 1040): heartbeat
    tick 2090 (counter 2040): heartbeat
    The list and the wheel agree on 5 firings in 2,100 ticks.
    They also agree on 1 pending timer.
    Steps of work: list 127, wheel 134, saved none.

Each firing has two times. The *tick* counts from the start of the script. The *counter* is the C
module's 32-bit clock, which both sides go by, and which wraps to 0 after 4,294,967,295. One round
of the counter, 2^32 ticks, is a *lap*. A timer is *pending* while it's set and has yet to fire.

Work is counted in *steps*. A step is linking or unlinking a timer, comparing a deadline in the
list, or searching the wheel for its next bucket of timers. The list is searched from its earliest
deadline, so it only falls behind when many timers are pending. Here a script for a server with
5,000 connections comes on standard input:

    $ examples/server.sh | tmp/main
    The list and the wheel agree on 51,991 firings in 110,000 ticks.
    They also agree on 1 pending timer.
    Steps of work: list 307,520,540, wheel 553,036, saved 306,967,504 (99.8%).

## Writing a script
A script has one command on each line.

| Command | What it does |
|-|-|
| `counter READING` | Sets where the counter starts, which is otherwise 0. It has to come first |
| `start NAME DELAY` | Sets a timer to fire once, in place of any earlier setting |
| `repeat NAME PERIOD` | Does the same, but the timer fires every PERIOD ticks |
| `postpone NAME TICKS` | Makes a timer's deadline TICKS later, if it's pending |
| `cancel NAME` | Stops a timer, if it's pending |
| `on NAME OPERATION` | From here on, does a `start`, a `repeat`, a `postpone` or a `cancel` each time NAME fires |
| `tick [COUNT]` | Advances the clock one tick at a time, once or COUNT times |
| `jump COUNT` | Advances the clock all at once, and fires all that's due on the way |
| `budget STEPS` | Sets the most steps that a tick may take, from 1 to 2,147,483,647, from the next tick on |
| `budget none` | Lifts the budget, from the next tick on |

A delay or a period is from 1 to 2,147,483,647 ticks. In an `on`, it counts from the tick of the
firing, even in the middle of a jump.

A postponement has the same range, but counts from the timer's deadline. Postponements add up, even
to many laps. A repeating timer keeps its period, and its later firings count from the postponed
one. For ties and for steps, a `postpone` is like restarting the timer for its new deadline. A timer
that's due on the present tick can still be postponed until it fires.

The clock advances in *moves*. A move is one tick of a `tick`, or up to 2,147,483,647 ticks of a
`jump`. Each takes a few microseconds, so use `jump` for long stretches. But a jump can't show when
the list would have noticed a deadline, since the list's firings are then dated by its own
deadlines. So it can hide a list that fires early or late, or date its mismatch late. Use `tick` to
check the list's timing.

A `#` starts a comment at the start of a line, or after a space or a tab. Any other that's outside a
comment is refused, as in `cancel conn#2` or `tick 10#0`.

A name is any one word that has no control character, invisible character or special space. That
rules out Unicode's format characters (category Cf) and the blank Braille cell, U+2800, though a
comment may have them. Names that look alike in other ways are different timers, such as a Latin `a`
and a Cyrillic one, or `é` as one character and as two.

## When the two differ
The run stops at the first mismatch. This is the first example again, with the list broken so that
it puts a new timer ahead of others with the same deadline:

    The first mismatch is at tick 90 (counter 40), during line 12:
      the list fired resend
      the wheel fired reply
    They agreed on 2 firings before that.
    Steps of work: list 108, wheel 107, saved 1 (0.9%).

If they fired alike, the timers left pending are compared in the order they're due, and ties in the
order they were set. Each has to have the same name, deadline and period. Here the script is
`start a 777` and `tick 10`, and the list has lost the timer:

    The first mismatch is in the timers left pending at tick 10 (counter 10):
      the list has no more
      the wheel has a, due at counter 777
    They agreed on 0 firings before that.
    Steps of work: list 0, wheel 11, saved none.

A deadline that's a lap or more away is shown as in "due at counter 777 plus 2 laps". Those count
from when the counter next shows that reading.

## Finding the worst ticks
A server stalls on its worst tick, which a total hides. `--worst N` shows each side's N costliest
ticks, for N up to 1,000. This server opens 4,000 connections, one a tick:

    $ awk 'BEGIN { for (i = 0; i < 4000; i++) print "repeat c" i " 30000\ntick" }' > tmp/busy
    $ echo 'tick 100000' >> tmp/busy
    $ tmp/main --worst 2 tmp/busy
    The list and the wheel agree on 12,000 firings in 104,000 ticks.
    They also agree on 4,000 pending timers.
    Steps of work: list 56,130,000, wheel 191,809, saved 55,938,191 (99.6%).
    The list's worst ticks:
      tick 30000 (counter 30000): 4,003 steps, 1 firing
      tick 30001 (counter 30001): 4,003 steps, 1 firing
    The wheel's worst ticks:
      tick 90112 (counter 90112): 7,781 steps, 1 firing, 3,888 timers cascaded
      tick 28672 (counter 28672): 5,538 steps, 0 firings, 2,768 timers cascaded

The wheel keeps distant deadlines in coarse buckets. When the clock reaches one, it spreads those
timers over finer buckets, which is a *cascade*. Here those are its worst ticks. To check that no
tick takes more than 5,000 steps, add a `budget` line, after any `counter`:

    $ { echo 'budget 5000'; cat tmp/busy; } | tmp/main
    The list and the wheel agree on 12,000 firings in 104,000 ticks.
    They also agree on 4,000 pending timers.
    Steps of work: list 56,130,000, wheel 191,809, saved 55,938,191 (99.6%).
    Ticks over budget: list 0, wheel 3.
    The wheel was first over at tick 28672 (counter 28672), during line 8002: 5,538 steps against 5,000.
    $ echo $?
    4

Going over doesn't stop the run, and only the wheel's ticks change the exit code. Exactly meeting
the budget is fine. A whole tick is judged by the budget in force when the clock reached it, so
tick 0 is never judged. A jump can take fewer steps than ticking, so a budget that's met with `jump`
may not be with `tick`.

Neither report is printed at a mismatch, or if the C module fails. Measuring ticks for them can make
a run take twice as long, since it keeps asking the C module for its steps.

## What's proved
Stet's prover checks these statements for every input. The proofs stop at the calls into C and at
the printing, so they don't show that a whole run ends or can't crash.

These hold of the wheel, whatever the counter reads, and across its wrap:
- A timer fires exactly when its delay or period, and any postponements, have passed. None is early,
  late or lost, even if that's many laps away.
- A canceled timer doesn't fire unless it's set again, and a restarted one forgets its old deadline.
- Postponing a pending timer makes it due just that much later, counts as setting it, and takes two
  steps. Postponing any other takes none. It never brings a timer back or loses one, and never
  changes a period or another timer's deadline.
- Timers that are due on the same tick fire in the order they were set. A repeating timer is set
  again each time it fires.
- Each move of a jump gives the same firings as advancing one tick at a time, and leaves the same
  timers pending in the same order, whatever is started, postponed or canceled between firings.
- Its listing of the pending timers has each of them once and no other, with its deadline and
  period, in the order they'd fire. Listing changes nothing.
- Every call ends, and none panics, unless memory runs out or the count of steps passes 2^63 - 1.
  No script can give it the number of a timer that it doesn't have.

These hold of a run once its script has been read, whether or not its ticks are measured:
- The lines are obeyed in order, and only a mismatch leaves any out. A `tick` or a `jump` asks the
  counter to move by exactly its count, and a `tick` does so one tick at a time.
- Both sides are given each `start`, `repeat`, `postpone` and `cancel`, with its number of ticks,
  and none that the script didn't ask for.
- A timer keeps every operation that an `on` attaches to it. Each firing performs them all, in
  order, before either side is asked for another.
- After each move, both sides are asked for firings until neither has any left, and each pair of
  answers is compared. Timers that restart one another can't keep that going forever.
- The run finds a mismatch in the firings if and only if two answers differ, and goes no further.
  It gives that line, and the counter's reading at the earliest tick of the move that either answer
  names. If neither names a tick of the move, it gives the reading at the move's end.
- Otherwise both sides list their pending timers after the last line. The run agrees if and only if
  the two listings are the same, and else gives the first pair that differs. To compare them, it
  asks for no firing, performs no operation and doesn't move the counter.

These hold of worst ticks and budgets:
- A run that agrees has measurements if and only if it's asked for worst ticks or has a `budget`
  line.
- The wheel's ticks add up to its total, and no tick is counted twice.
- A run that agrees and prints its report gives exit code 0 if none of the wheel's ticks was
  measured at more steps than its budget, and otherwise 4.
- A side's worst ticks are the costliest that were measured, with ties earliest first. A tick that
  took no step is never among them.
- Every tick that was measured as over budget is counted, and the first is the earliest.
- A `budget STEPS` line is picked out for a warning if and only if no line moves the clock while
  it's the latest `budget`.

## What's only tested
- The C module, which runs in a sandboxed process of its own, is only tested. That includes how it
  postpones a timer, and that it lists its pending timers without counting a step.
- Tests check that a script's text is read as the right commands, and that a run starts from its
  `counter`.
- They check the measurements: that every step is counted and given to the right tick, that each
  tick gets the right budget, and that the list's ticks add up to its total. They also check a
  tick's counts of firings and cascaded timers, the line during which it went over budget, and that
  as many ticks are shown as `--worst` asks for.
- They check that a measured run has the same firings, verdict and totals as one that isn't.
- They check what's printed. That's the trace, and that a stopped run keeps it; the report's
  words, its counts, and turning a reading into a tick; the warnings, their order, and which names
  get one; and the place and the exit code after a failure.

The tests compare the program with four plain models, whose time never wraps. To test the report of
a mismatch, they put a fault in either side partway through a script, and work out from a model
where it has to show first. They also build a copy with faults in the C itself, such as a lost
timer, a late one, a null pointer and a hang.

A few things are checked on every run instead. Each move has to change the counter's reading by just
the ticks that were asked for. C's answers have to fit their types, and C checks the timer numbers
that it's given. The counts of steps and firings stop the program if they'd overflow, and so does
charging steps to a tick out of order.

## Reference

### Warnings
Warnings go to standard error before the run, and change neither the output nor the exit code.

    understudy: line 2: warning: nothing starts idel
    understudy: line 4: warning: this budget judges no tick

Those about names come first. A name gets one if no `start` or `repeat` sets it, even in an `on`.
That isn't an error, since a recording may cancel a timer from before it began. A `budget STEPS`
line gets one if the clock doesn't move between it and the next `budget` line, or the script's end.

### Which tick a step belongs to
| These steps | Belong to |
|-|-|
| A `start`, `repeat`, `postpone` or `cancel` line | The tick that the clock has reached |
| A firing: finding it, setting it again and its attached operations | Its own tick, even within a jump |
| A cascade, and the search that finds it | The tick on which its bucket opens, even within a jump |
| A comparison or a search that finds nothing more to do | The last tick of that move |

### Exit codes
| Code | What it can mean |
|-|-|
| 0 | The list and the wheel agree |
| 1 | There's a mismatch |
| 2 | The script or the command line is wrong, or can't be read. Or the command couldn't start, though the script may be fine: the C module's files in main.foreign are missing, too few files may be open, or a setting such as `STET_MEMORY` is invalid |
| 3 | Output was lost, as to a full disk or a limit on file size |
| 4 | They agree, but the wheel went over budget |
| 101 | The C module crashed, or its counter went wrong. Or the module is sound, but its process was killed or ran short of something, such as memory, open files or file size. Or the command has a bug of its own |
| 102 | The command ran out of memory, as a million `start` lines do under `STET_MEMORY=100MB`. That variable sets its limit, which is otherwise the container's or the machine's |
| 141 | The output's reader went away, as with `head`. The command ends quietly, by SIGPIPE, or with 3 if that signal is ignored |

### Crashes and hangs
With exit code 101 or 102, the firings traced so far are printed with no verdict. If a call into the
C module failed, standard error names the place, which may also be "before the first line" or "after
the last line":

    understudy: the C module failed during line 1

That doesn't always mean that the C is at fault, so check your limits too. Under `ulimit -f 100`,
even `start a 5` gets "the C module failed before the first line". The lines above that then speak
of too many open files, though the limit is on file size.

A list that hangs gets no time limit, so the command waits until you stop it. A stopped run gives no
verdict, but keeps its trace: `--trace` writes out each firing as a whole line before the run goes
on, even to a file or a pipe. A slow reader holds up both.

## Where things are
`stet prove` checks the proofs, and `stet test --scripts` runs the tests. NOTES.md has the rules
that must always hold, and the finer ones that this page leaves out.

- legacy/ is the older module, in plain C. src/legacy.stet and src/legacy.c connect it.
- src/wheel.stet is the wheel. src/buckets.stet explains its six levels, and why ties keep their
  order. src/jumping.stet proves the rule about jumps, and src/firing_bound.stet that a move has
  only so many firings.
- src/compare.stet runs the two side by side. Its parts, in src/compare/, obey the lines, make the
  moves and decide which tick is charged for each step. src/operations.stet gives an operation to
  both sides, src/differences.stet finds where they first differ, and src/results.stet defines what
  a run finds.
- src/meter.stet keeps the measurements, in a ledger for each side (src/ledger.stet).
- src/script.stet reads a script, src/report.stet words the results, and src/main.stet is the
  command.
- A module's tests are beside it, and src/command/ tests the whole command, a subject to a file.
  src/random_scripts.tests makes up scripts, and src/script_text.tests writes them out.
- The scripts in test/ run the built program. test/faults/plant.sh names the faults that are put in
  a copy of it.

The models are in src/models/. The list, the wheel, the claims and the models check one another, so
keep each one's logic its own.

| Model | What it works out | Where it's used |
|-|-|-|
| tick_by_tick.tests | A short script's firings, passing one tick at a time | src/compare.tests |
| long_run.tests | The firings and pending timers of a script of many laps, passing from deadline to deadline | src/compare.tests |
| tick_costs.tests | What each tick costs each side, and which budget it has | src/meter.tests |
| plain_list.tests | The wheel's answer to each call | src/wheel.tests |
