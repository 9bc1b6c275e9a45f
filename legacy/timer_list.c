#include "timer_list.h"

#include <stddef.h>

void timer_list_init(struct timer_list *list, const struct tick_counter *counter) {
  list->head.previous = list->head.next = &list->head;
  list->counter = counter;
  list->serving = counter->now;
  list->steps = 0;
}

void timer_start(struct timer_list *list, struct timer *timer, tick_t delay, tick_t period) {
  struct timer *later;

  timer_cancel(list, timer);
  timer->due = list->serving + delay;
  timer->period = period;

  /* Walk past equal deadlines too, so that they fire in the order they were set. */
  for (later = list->head.next; later != &list->head; later = later->next) {
    list->steps++;
    if (ticks_after(later->due, timer->due)) break;
  }

  timer->next = later;
  timer->previous = later->previous;
  timer->previous->next = later->previous = timer;
  list->steps++;
}

void timer_cancel(struct timer_list *list, struct timer *timer) {
  if (!timer->next) return;

  timer->previous->next = timer->next;
  timer->next->previous = timer->previous;
  timer->previous = timer->next = NULL;
  list->steps++;
}

struct timer *timer_next_expired(struct timer_list *list) {
  struct timer *first = list->head.next;

  if (first != &list->head) {
    list->steps++;
    if (!ticks_after(first->due, list->counter->now)) {
      list->serving = first->due;
      timer_cancel(list, first);
      if (first->period) timer_start(list, first, first->period, first->period);
      return first;
    }
  }

  list->serving = list->counter->now;
  return NULL;
}
