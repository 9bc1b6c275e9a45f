#include "timer_list.h"

#include <stddef.h>

void timer_list_init(struct timer_list *list, const struct tick_counter *counter,
                     const struct timer *timers, uint64_t *due_laps) {
  list->head.previous = list->head.next = &list->head;
  list->counter = counter;
  list->serving = counter->now;
  list->serving_lap = 0;
  list->steps = 0;
  list->timers = timers;
  list->due_laps = due_laps;
  list->compares_laps = 0;
}

static inline int is_due_after(const struct timer_list *list, const struct timer *timer,
                               uint64_t lap, tick_t tick) {
  uint64_t due_lap;

  /* Comparing laps, as below, is always right. This first way is kept for speed, since it spares
   * the walk a look at due_laps. Only postponing can put two ticks too far apart for it. */
  if (!list->compares_laps) return ticks_after(timer->due, tick);

  due_lap = list->due_laps[timer - list->timers];
  return due_lap == lap ? timer->due > tick : due_lap > lap;
}

/* Sets a timer whose delay counts from the given tick of the given lap. */
static void set_from(struct timer_list *list, struct timer *timer, uint64_t lap, tick_t tick,
                     tick_t delay, tick_t period) {
  struct timer *later;

  timer_cancel(list, timer);
  timer->due = tick + delay;
  if (timer->due < tick) lap++;
  list->due_laps[timer - list->timers] = lap;
  timer->period = period;

  /* Walk past equal deadlines too, so that they fire in the order they were set. */
  for (later = list->head.next; later != &list->head; later = later->next) {
    list->steps++;
    if (is_due_after(list, later, lap, timer->due)) break;
  }

  timer->next = later;
  timer->previous = later->previous;
  timer->previous->next = later->previous = timer;
  list->steps++;
}

void timer_start(struct timer_list *list, struct timer *timer, tick_t delay, tick_t period) {
  set_from(list, timer, list->serving_lap, list->serving, delay, period);
}

void timer_postpone(struct timer_list *list, struct timer *timer, tick_t delay) {
  if (!timer->next) return;

  list->compares_laps = 1;
  set_from(list, timer, list->due_laps[timer - list->timers], timer->due, delay, timer->period);
}

void timer_cancel(struct timer_list *list, struct timer *timer) {
  if (!timer->next) return;

  timer->previous->next = timer->next;
  timer->next->previous = timer->previous;
  timer->previous = timer->next = NULL;
  list->steps++;
}

struct timer *timer_next_expired(struct timer_list *list) {
  struct timer *first = list->head.next;
  tick_t now = list->counter->now;
  uint64_t lap = list->serving_lap + (now < list->serving);

  if (first != &list->head) {
    list->steps++;
    if (!is_due_after(list, first, lap, now)) {
      if (first->due < list->serving) list->serving_lap++;
      list->serving = first->due;
      timer_cancel(list, first);
      if (first->period) timer_start(list, first, first->period, first->period);
      return first;
    }
  }

  list->serving = now;
  list->serving_lap = lap;
  return NULL;
}

int64_t timer_whole_laps(const struct timer_list *list, const struct timer *timer) {
  /* If the lap that's being served has passed that reading, the next one shows it. */
  uint64_t lap_of_next_showing = list->serving_lap + (timer->due < list->serving);

  return list->due_laps[timer - list->timers] - lap_of_next_showing;
}
