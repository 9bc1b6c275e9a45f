# Reviews

## 2027-01-06, at 0606078
No bug found. In the scripts below, `;` stands for a line break.

### What was tried
- 7,748 random scripts, against a separate model whose time never wraps. They mixed ties, `on`
  lines, postponements of several laps, readings near the wrap, long jumps, budgets and `--worst`.
  The whole output and the exit code matched in each.
- The edges of numbers, names that look like commands, odd Unicode, CR LF, a byte order mark, bad
  options, closed input and output, the program piped into itself, and README.md's runnable examples.
- Large scripts: 10 million pending timers (31 s), a million measured firings (10 s), a million
  postponements in one firing (12 s), a million warnings (4 s) and a name of 40 MB.
- One core, eight runs at once, a script replaced during its run, and pausing or killing its
  processes. Killing the C module's gave 101, the trace so far and the right line.
- A copy whose C exits, prints, hangs, or fires early or late.

### For the owner to decide
These look deliberate, or at least defensible, but each could hurt a user.

1. **A jump can hide a list that fires early or late.** Within a jump, the list's firing is dated by
   its own deadline. In a copy whose list noticed a deadline three ticks late,
   `start a 704; tick 800` was a mismatch, but `start a 704; jump 800` agreed. The same went for
   three ticks early.
2. **A budget can pass with `jump` and fail with `tick`.** `budget 2; start a 5; start b 50; jump 10`
   exits with 0. With `tick 10` it exits with 4, since tick 5 also gets the search that finds nothing
   more. So a jump can show a tick as one step cheaper than it is for a server that ticks.
3. **A budget that judges no tick passes without a warning.**
   `budget 3; start a 1; start b 1; start c 1; start d 1` takes the wheel 4 steps on tick 0, and
   exits with 0 after "Ticks over budget: list 0, wheel 0." So does any script whose only budget was
   added at its end.
4. **Stopping a run loses the end of a trace that goes to a file or a pipe.**
   `start a 1; tick; tick 600000` with `--trace`, interrupted after 0.7 s, printed nothing. A list
   that hangs has no time limit, so this is how such a run ends, and no line is named. On a terminal
   the trace is there.
5. **The longest jump would take over five hours, even with no timer pending.**
   `jump 10000000000000000` took 21 s, and the limit is 922 times that. Someone might write such a
   jump to mean "until everything has fired".
6. **`#` starts a comment even within a word.** `start conn 5; cancel conn#2; tick 5` cancels `conn`,
   with no warning. A `start conn#2 5` is refused.
7. **A name may have the blank Braille cell, U+2800.** So `a`, with and without one after it, is two
   timers that look like one. NOTES.md rules out a character that can't be seen, though Unicode
   counts this one as a symbol.

## 2027-01-06, at c84bce7
No bug found. This review looked where the one above didn't. Again, `;` stands for a line break.

### What was tried
- A copy with 12 likely slips in the C list, one at a time, such as comparing deadlines with a plain
  `>`, ignoring a cancel on the due tick, and postponing a timer that isn't pending. 3,900 random
  scripts near the wrap ran on it with `tick` and again with `jump`. A separate driver ticked the
  same C beside a model, to find where the firings first differ. With `tick`, 3,893 reports matched
  it. The other seven were mismatches too, all from a slip that leaves stale deadlines, which the
  driver doesn't compare. For `jump`, see points 8 and 9.
- Every Unicode character within a name, apart from a space, a tab, LF and `#`. Each was refused, or
  came back byte for byte in its warning.
- A script reached through links, a named pipe, a socket, a terminal, an inherited descriptor and odd
  file names. Scripts that are cut short, padded with zero bytes, or have the same `on` twice.
- Input, output and warnings through pipes that stalled for 70 s, blocking and not. Nothing was lost.
- The program moved, linked, without main.foreign, with no environment, in a deleted folder, and
  under limits on memory, stack, open files and file size. A trace cut off by a limit gave 3.
- Measured runs took 3 MB for 100,000 ticks, and the same for 5 million. A chain of a million timers
  that start one another took 10 s, and 100,000 that tie took 16 s.
- Builds from before `postpone` and before `--worst`, on four large scripts. The reports were the
  same as today's, and so were the times, within the noise.

### For the owner to decide
Points 1 to 7 are still open. These are defensible too, but each could hurt a user.

8. **Within a jump, the first mismatch can be dated long after the list went wrong.** In a copy
   whose list postpones a timer that has already fired,
   `counter 7; start a 5; jump 10; postpone a 1; jump 1000` puts it at tick 1010. With `tick`, it's at
   tick 11. Add `start b 500` after `start a 5`, and it's at tick 500 with "the wheel fired b", though
   `b` has no part in it. README.md gives this rule, and the report does show the list's deadline.
9. **Point 1 hides the classic wrap bug.** In a copy whose list compares deadlines with a plain `>`,
   `counter 4294967281; start a 20; tick 30` is a mismatch, since `a` fires 19 ticks early. With
   `jump 30` they agree, and the exit code is 0. Eleven of the random scripts passed like that.
10. **Twelve more characters can make two names look like one,** as in point 7. A name may have U+FFF9
    to U+FFFB, or U+13430 to U+13438. They're format characters, to which the C library gives no
    width, though Unicode doesn't count them as ignorable. With U+FFF9 after the second `a`,
    `start a 5; start a 9; cancel a; tick 9` fires that timer, with no warning.
11. **Running short of resources gives exit codes that README.md doesn't explain.** A million `start`
    lines with `STET_MEMORY=100MB` exit with 102, which it doesn't list. Under `ulimit -f 100`,
    `start a 5; cancel b; tick 9` exits with 101 and "the C module failed before the first line",
    though the C is sound. The runtime's own message then speaks of too many open files.

## 2027-01-07, the owner's decisions
Points 3, 4, 6, 7 and 10 are fixed, and README.md now explains point 11. Points 1, 2, 5, 8 and 9
stand as they are.
