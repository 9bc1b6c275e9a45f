test "a deadline goes by the highest digit in which it differs from the present" {
  expect holding(0, 0) == 0
  expect holding(63, 0) == 63
  expect holding(64, 0) == 64 + 1
  expect holding(64, 63) == 64 + 1
  expect holding(127, 64) == 63
  expect holding(4096, 4095) == 2 * 64 + 1
  expect holding(0xffff_ffff, 0x8000_0000) == 5 * 64 + 3
  expect holding(0, 0xffff_ffff) == next_lap
}

test "a bucket opens on the first tick that it covers" {
  expect opens_in(63, 60) == 3
  expect opens_in(64 + 2, 60) == 128 - 60
  expect opens_in(5 * 64 + 1, 1) == (1 << 30) - 1
  expect opens_in(next_lap, 0xffff_fffe) == 2
}

test "following a deadline's buckets leads to exactly its tick" (due: Tick, start: Tick) {
  var now = start, waited = 0
  loop {
    bucket = holding(due, now)
    wait = opens_in(bucket, now)
    expect wait >= 0
    waited += wait
    now +%= u32(wait)
    if is_finest(bucket) { break }
    expect holding(due, now) < bucket
  }

  expect waited == due -% start
}
