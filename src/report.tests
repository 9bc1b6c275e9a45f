test work_line {
  0, 0         => "Steps of work: list 0, wheel 0, saved none."
  3, 9         => "Steps of work: list 3, wheel 9, saved none."
  3, 1         => "Steps of work: list 3, wheel 1, saved 2 (66.6%)."
  1_000_000, 2 => "Steps of work: list 1,000,000, wheel 2, saved 999,998 (99.9%)."
}

expect action(Firing { timer: 0, tick: 40 }, Instant { elapsed: 1, reading: 7 }, ["reply"])
  == "fired reply, which it had due at counter 40"
