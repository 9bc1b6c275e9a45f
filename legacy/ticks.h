/* The tick counter. It has 32 bits, and wraps: at 1,000 ticks a second, after 49 days. */
#ifndef TICKS_H
#define TICKS_H

#include <stdint.h>

typedef uint32_t tick_t;

/* Two ticks can only be compared if they're at most this far apart. */
#define TICKS_MAX_SPAN 0x7fffffffu

struct tick_counter {
  tick_t now;
};

/* Moves the counter on by at most TICKS_MAX_SPAN, and returns its new reading. */
tick_t ticks_advance(struct tick_counter *counter, tick_t ticks);

/* Whether a comes after b. Never use > for this, since it's wrong across a wrap. */
static inline int ticks_after(tick_t a, tick_t b) {
  return (tick_t)(b - a) > TICKS_MAX_SPAN;
}

#endif
