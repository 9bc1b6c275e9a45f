/* Timeouts, in one list that's sorted by deadline. Starting a timer walks the list. */
#ifndef TIMER_LIST_H
#define TIMER_LIST_H

#include "ticks.h"

/* The caller owns each timer, and zeroes it before its first use. */
struct timer {
  struct timer *previous, *next; /* Both are NULL unless the timer is pending. */
  tick_t due;
  tick_t period; /* 0 if the timer fires only once. */
};

struct timer_list {
  struct timer head; /* Not a real timer. The list is a ring through it. */
  const struct tick_counter *counter;
  tick_t serving;       /* Delays count from this tick, which trails the counter after a jump. */
  uint64_t serving_lap; /* Laps of the counter are numbered from 0, when the list was made. */
  uint64_t steps;       /* One for each link, unlink and comparison of a deadline. */

  /* Postponing can put a deadline any distance away, so due_laps[i] is the number of the lap on
   * which timers[i] is due. That's kept apart, since larger timers are slower to walk. */
  const struct timer *timers;
  uint64_t *due_laps;
  int compares_laps; /* Set by the first postponement, and never cleared. */
};

/* All of the list's timers have to be in `timers`, and `due_laps` needs room for as many. */
void timer_list_init(struct timer_list *list, const struct tick_counter *counter,
                     const struct timer *timers, uint64_t *due_laps);

/* Sets a timer, in place of any earlier setting. The delay is from 1 to TICKS_MAX_SPAN, and so is
 * the period, unless it's 0. */
void timer_start(struct timer_list *list, struct timer *timer, tick_t delay, tick_t period);

/* Sets a timer again, for a deadline that's `delay` ticks later than it was, and with the same
 * period. The delay is from 1 to TICKS_MAX_SPAN. Does nothing if the timer isn't pending. */
void timer_postpone(struct timer_list *list, struct timer *timer, tick_t delay);

/* Does nothing if the timer isn't pending. */
void timer_cancel(struct timer_list *list, struct timer *timer);

/* Returns the next timer that's due, having set it again if it repeats. Each time that the counter
 * moves, call this until it returns NULL. Timers may be set and canceled between the calls. */
struct timer *timer_next_expired(struct timer_list *list);

/* How many laps a pending timer still has to wait once the counter next shows its `due`. */
int64_t timer_whole_laps(const struct timer_list *list, const struct timer *timer);

#endif
