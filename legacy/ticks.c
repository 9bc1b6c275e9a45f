#include "ticks.h"

tick_t ticks_advance(struct tick_counter *counter, tick_t ticks) {
  counter->now += ticks;
  return counter->now;
}

int ticks_after(tick_t a, tick_t b) {
  return (tick_t)(b - a) > TICKS_MAX_SPAN;
}
