#include "ticks.h"

tick_t ticks_advance(struct tick_counter *counter, tick_t ticks) {
  counter->now += ticks;
  return counter->now;
}
