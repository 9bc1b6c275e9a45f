# Reviews

## 2027-01-06, at 0606078
No bug found. In the scripts below, `;` stands for a line break.

### What was tried
- 7,748 random scripts, against a separate model whose time never wraps. They mixed ties, `on`
  lines, postponements of several laps, readings near the wrap, long jumps, budgets and `--worst`.
  The whole output and the exit code matched in each.
- The edges of numbers, names that look like commands, odd Unicode, CR LF, a byte order mark, bad
  options, closed input and output, the program piped into itself, and README.md's runnable examples.
- Large scripts: 10 million pending timers (31 s), a million measured firings (10 s), a million
  postponements in one firing (12 s), a million warnings (4 s) and a name of 40 MB.
- One core, eight runs at once, a script replaced during its run, and pausing or killing its
  processes. Killing the C module's gave 101, the trace so far and the right line.
- A copy whose C exits, prints, hangs, or fires early or late.

### For the owner to decide
These look deliberate, or at least defensible, but each could hurt a user.

1. **A jump can hide a list that fires early or late.** Within a jump, the list's firing is dated by
   its own deadline. In a copy whose list noticed a deadline three ticks late,
   `start a 704; tick 800` was a mismatch, but `start a 704; jump 800` agreed. The same went for
   three ticks early.
2. **A budget can pass with `jump` and fail with `tick`.** `budget 2; start a 5; start b 50; jump 10`
   exits with 0. With `tick 10` it exits with 4, since tick 5 also gets the search that finds nothing
   more. So a jump can show a tick as one step cheaper than it is for a server that ticks.
3. **A budget that judges no tick passes without a warning.**
   `budget 3; start a 1; start b 1; start c 1; start d 1` takes the wheel 4 steps on tick 0, and
   exits with 0 after "Ticks over budget: list 0, wheel 0." So does any script whose only budget was
   added at its end.
4. **Stopping a run loses the end of a trace that goes to a file or a pipe.**
   `start a 1; tick; tick 600000` with `--trace`, interrupted after 0.7 s, printed nothing. A list
   that hangs has no time limit, so this is how such a run ends, and no line is named. On a terminal
   the trace is there.
5. **The longest jump would take over five hours, even with no timer pending.**
   `jump 10000000000000000` took 21 s, and the limit is 922 times that. Someone might write such a
   jump to mean "until everything has fired".
6. **`#` starts a comment even within a word.** `start conn 5; cancel conn#2; tick 5` cancels `conn`,
   with no warning. A `start conn#2 5` is refused.
7. **A name may have the blank Braille cell, U+2800.** So `a`, with and without one after it, is two
   timers that look like one. NOTES.md rules out a character that can't be seen, though Unicode
   counts this one as a symbol.
