// The order in which timers last did something, such as being set. Only proofs keep it.

import ./ticks { TimerId }

pub spec type Order { pub readonly turns: List<Int>, pub readonly next_turn: Int }
  claim every turn in @turns { turn < @next_turn }

pub spec fn initial(timer_count: Size) -> Order {
  Order { turns: range_list(0, timer_count), next_turn: timer_count }
}

// The timer takes a turn after all the others.
pub spec fn Order.with_last(self, timer: TimerId) -> Order {
  require timer < @turns.size

  Order { turns: @turns.with_item_at(timer, @next_turn), next_turn: @next_turn + 1 }
}
