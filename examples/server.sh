#!/bin/sh
# server.sh [CONNECTIONS [REQUESTS]]
#
# Prints a script for a busy server, whose counter wraps early on. Each request restarts its
# connection's idle timeout and sets a deadline, which is canceled if the reply comes in time.
set -eu

awk -v connections="${1:-5000}" -v requests="${2:-50000}" '
  # Each awk has its own rand(), so this is here to give the same script everywhere.
  function below(n) { seed = seed * 16807 % 2147483647; return seed % n }

  BEGIN {
    seed = 1
    print "counter 4294960000"
    print "repeat statistics 1000"
    for (c = 0; c < connections; c++) {
      print "start idle" c, 30000
      print "on reply" c, "cancel deadline" c
      print "on deadline" c, "cancel reply" c
      print "on deadline" c, "cancel idle" c
    }
    for (r = 0; r < requests; r++) {
      c = below(connections)
      print "start idle" c, 30000
      print "start deadline" c, 500
      print "start reply" c, 10 * (1 + below(55))
      print "tick"
    }
    print "jump 60000"
  }'
