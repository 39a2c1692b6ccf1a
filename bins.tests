test bin_of {
  1           => 1
  15          => 15
  16          => 16
  17          => 16
  18          => 17
  1023        => 63
  1024        => 64
  0xffff_ffff => 239
}

test "a larger gap is never in an earlier bin" (a: u32, b: u32) {
  expect bin_of(min(a, b)) <= bin_of(max(a, b))
}
