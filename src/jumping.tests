test "a wheel that ticks keeps up with one that jumps, across a wrap" {
  var jumping = Wheel.new(0xffff_fff0, 2), ticking = Wheel.new(0xffff_fff0, 2)
  start_on_both(edit jumping, edit ticking, 0, 100, 100)
  start_on_both(edit jumping, edit ticking, 1, 200, none)
  for firing in [Firing { timer: 0, tick: 84 }, Firing { timer: 1, tick: 184 }] {
    (jumped, ticked) = jump_and_tick(edit jumping, edit ticking, 500)
    expect jumped == firing and ticked == firing
  }

  postpone_on_both(edit jumping, edit ticking, 0, 7)
  postponed = Firing { timer: 0, tick: 191 }
  expect jump_and_tick(edit jumping, edit ticking, 500) == (postponed, postponed)

  cancel_on_both(edit jumping, edit ticking, 0)
  expect jump_and_tick(edit jumping, edit ticking, 500) == (none, none)
}
