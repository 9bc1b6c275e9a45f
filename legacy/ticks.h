/* The tick counter. It has 32 bits, and wraps: at 1,000 ticks a second, after 49 days. */
#ifndef TICKS_H
#define TICKS_H

#include <stdint.h>

typedef uint32_t tick_t;

/* The longest delay or move, which is just under half a lap of the counter. */
#define TICKS_MAX_SPAN 0x7fffffffu

struct tick_counter {
  tick_t now;
};

/* Moves the counter on by at most TICKS_MAX_SPAN, and returns its new reading. */
tick_t ticks_advance(struct tick_counter *counter, tick_t ticks);

#endif
