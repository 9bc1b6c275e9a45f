// Finds where the list and the wheel first differ, in their firings or in their pending timers.

import ./buckets { ticks_until }
import ./results { PendingMismatch, Verdict }
import ./ticks { Firing, Instant, PendingTimer, Span, Tick }

// One move of the counter, which covers the `span` ticks up to and including `end`.
pub data Move { end: Tick, span: Span }

// What each side fired next on one tick. None means that it fired nothing more on that tick.
pub data Difference { tick: Tick, list: Firing?, wheel: Firing? }

// Returns the answer that both sides gave, or fails with the earliest tick on which they differ.
pub fn agreed(list: Firing?, wheel: Firing?, move: Move) -> Firing? {
  claim succeeds == (list == wheel)
  claim if succeeds { result == list }
  claim if fails Difference(difference) { difference.is_first_of(list, wheel, move) }

  // A report never shows the two sides doing the same thing.
  claim if fails Difference(difference) { difference.list != difference.wheel }

  if list == wheel { return list }

  // A faulty side may fire a timer whose own tick is outside the move. It still fired during it.
  named = [list, wheel].filter_map(firing => firing?.tick).filter(tick => move.covers(tick))
  tick = named.max_by(tick => move.end -% tick) else move.end
  fail Difference { tick, list: move.fired_by(tick, list), wheel: move.fired_by(tick, wheel) }
}

// Whether it names the earliest tick of the move on which either side says that it fired, or the
// last if there's none, and shows what each had fired by then.
pub spec fn Difference.is_first_of(self, list: Firing?, wheel: Firing?, move: Move) -> Bool {
  to_end = ticks_until(move.end, @tick)
  to_end < move.span
    and to_end == max(max(move.left_after(list), move.left_after(wheel)), 0)
    and @list == (if 0 <= move.left_after(list) < to_end { none } else { list })
    and @wheel == (if 0 <= move.left_after(wheel) < to_end { none } else { wheel })
}

// How much of the move is left after a firing, or -1 if the answer names none of its ticks.
spec fn Move.left_after(self, answer: Firing?) -> Int {
  firing = answer else return -1
  if ticks_until(@end, firing.tick) < @span { ticks_until(@end, firing.tick) } else { -1 }
}

fn Move.covers(self, tick: Tick) -> Bool { @end -% tick < @span }

// Leaves out a firing that belongs to a later tick of the move.
fn Move.fired_by(self, tick: Tick, answer: Firing?) -> Firing? {
  if answer is some(firing) and @covers(firing.tick) and firing.tick != tick {
    none
  } else {
    answer
  }
}

pub fn compare_pending(list: [PendingTimer], wheel: [PendingTimer], at: Instant) -> Verdict {
  claim match result {
    :agree(count) => list == wheel and count == list.size
    :firings_differ(_) => false
    :pending_differ(mismatch) => mismatch.at == at
      and mismatch.list != mismatch.wheel
      and any same in 0..=min(list.size, wheel.size) {
        list[..same] == wheel[..same]
          and mismatch.list == list.get(same)
          and mismatch.wheel == wheel.get(same)
      }
  }

  for index in 0..max(list.size, wheel.size) {
    invariant index <= min(list.size, wheel.size) and list[..index] == wheel[..index]

    if list.get(index) != wheel.get(index) {
      return :pending_differ(PendingMismatch { at, list: list.get(index), wheel: wheel.get(index) })
    }
  }

  :agree(wheel.size)
}
