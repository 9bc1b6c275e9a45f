// The glue between legacy.stet and the older module, which knows nothing of Stet.
// files: legacy
// cc: -Ilegacy legacy/ticks.c legacy/timer_list.c
#include <stdlib.h>
#include "stet.h"
#include "timer_list.h"

struct Counter {
  struct tick_counter counter;
};

// Stet keeps a Counter open for as long as a list that was made with it.
struct TimerList {
  struct timer_list list;
  int64_t timer_count;
  struct timer timers[];
};

static void *allocate_zeroed(size_t size) {
  void *memory = calloc(1, size);
  if (!memory && size) abort();
  return memory;
}

static struct timer *timer_numbered(TimerList *self, int64_t timer) {
  if (timer < 0 || timer >= self->timer_count) abort();
  return &self->timers[timer];
}

// A faulty list may hold a timer that isn't one of ours. That gets the first unused number.
static int64_t number_of(const TimerList *self, const struct timer *timer) {
  uintptr_t offset = (uintptr_t)timer - (uintptr_t)self->timers;
  bool is_ours = offset < self->timer_count * sizeof *timer && offset % sizeof *timer == 0;
  return is_ours ? timer - self->timers : self->timer_count;
}

static Counter *legacy_Counter_starting_at(uint32_t reading) {
  Counter *self = allocate_zeroed(sizeof *self);
  self->counter.now = reading;
  return self;
}

static uint32_t legacy_Counter_advance(Counter *self, uint32_t ticks) {
  return ticks_advance(&self->counter, ticks);
}

static void legacy_free_Counter(Counter *self) { free(self); }

static TimerList *legacy_TimerList_open(Counter *counter, int64_t timer_count) {
  TimerList *self = allocate_zeroed(sizeof *self + timer_count * sizeof(struct timer));
  uint64_t *due_laps = allocate_zeroed(timer_count * sizeof *due_laps);
  timer_list_init(&self->list, &counter->counter, self->timers, due_laps);
  self->timer_count = timer_count;
  return self;
}

static void legacy_TimerList_start(TimerList *self, int64_t timer, uint32_t delay, U32OrNone period) {
  timer_start(&self->list, timer_numbered(self, timer), delay, period.is_some ? period.value : 0);
}

static void legacy_TimerList_postpone(TimerList *self, int64_t timer, uint32_t delay) {
  timer_postpone(&self->list, timer_numbered(self, timer), delay);
}

static void legacy_TimerList_cancel(TimerList *self, int64_t timer) {
  timer_cancel(&self->list, timer_numbered(self, timer));
}

static FiringOrNone legacy_TimerList_next_firing(TimerList *self) {
  struct timer *fired = timer_next_expired(&self->list);
  if (!fired) return (FiringOrNone){.is_some = false};

  Firing firing = {.timer = number_of(self, fired), .tick = self->list.serving};
  return (FiringOrNone){.is_some = true, .value = firing};
}

static PendingTimerList legacy_TimerList_pending(TimerList *self) {
  PendingTimerList pending = {0};
  const struct timer *timer = self->list.head.next;

  for (int64_t seen = 0; timer != &self->list.head && seen <= self->timer_count; seen++) {
    U32OrNone period = {.is_some = timer->period != 0, .value = timer->period};
    PendingTimer entry = {.timer = number_of(self, timer), .due = timer->due, .period = period};
    if (entry.timer < self->timer_count) entry.whole_laps = timer_whole_laps(&self->list, timer);

    stet_push(&pending, entry);
    timer = timer->next;
  }

  return pending;
}

static int64_t legacy_TimerList_steps(TimerList *self) { return self->list.steps; }

static void legacy_free_TimerList(TimerList *self) {
  free(self->list.due_laps);
  free(self);
}

static void legacy_TimerList_close_list(TimerList *self) { legacy_free_TimerList(self); }

static void legacy_Counter_close_counter(Counter *self) { legacy_free_Counter(self); }
