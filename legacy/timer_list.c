#include "timer_list.h"

#include <stddef.h>

void timer_list_init(struct timer_list *list, const struct tick_counter *counter) {
  list->head.previous = list->head.next = &list->head;
  list->counter = counter;
  list->serving = counter->now;
  list->lap = 0;
  list->steps = 0;
}

static int is_due_after(const struct timer *timer, uint64_t lap, tick_t tick) {
  return timer->lap == lap ? timer->due > tick : timer->lap > lap;
}

/* Sets a timer whose delay counts from the given tick of the given lap. */
static void set_from(struct timer_list *list, struct timer *timer, uint64_t lap, tick_t tick,
                     tick_t delay, tick_t period) {
  struct timer *later;

  timer_cancel(list, timer);
  timer->due = tick + delay;
  timer->lap = lap + (timer->due < tick);
  timer->period = period;

  /* Walk past equal deadlines too, so that they fire in the order they were set. */
  for (later = list->head.next; later != &list->head; later = later->next) {
    list->steps++;
    if (is_due_after(later, timer->lap, timer->due)) break;
  }

  timer->next = later;
  timer->previous = later->previous;
  timer->previous->next = later->previous = timer;
  list->steps++;
}

void timer_start(struct timer_list *list, struct timer *timer, tick_t delay, tick_t period) {
  set_from(list, timer, list->lap, list->serving, delay, period);
}

void timer_postpone(struct timer_list *list, struct timer *timer, tick_t ticks) {
  if (timer->next) set_from(list, timer, timer->lap, timer->due, ticks, timer->period);
}

void timer_cancel(struct timer_list *list, struct timer *timer) {
  if (!timer->next) return;

  timer->previous->next = timer->next;
  timer->next->previous = timer->previous;
  timer->previous = timer->next = NULL;
  list->steps++;
}

struct timer *timer_next_expired(struct timer_list *list) {
  struct timer *first = list->head.next;
  tick_t now = list->counter->now;
  uint64_t lap = list->lap + (now < list->serving);

  if (first != &list->head) {
    list->steps++;
    if (!is_due_after(first, lap, now)) {
      list->serving = first->due;
      list->lap = first->lap;
      timer_cancel(list, first);
      if (first->period) timer_start(list, first, first->period, first->period);
      return first;
    }
  }

  list->serving = now;
  list->lap = lap;
  return NULL;
}
