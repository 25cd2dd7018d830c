import ./helpers { job_of }

fn rhythm_of(parts: Str) -> Rhythm {
  job = job_of("{parts}; run 1")
  find(job.circuit, job.duration)
}

fn sines(first: Str, second: Str) -> Text {
  "source V1 a 0 sine=1 frequency={first}; source V2 b 0 sine=1 frequency={second}"
}

test "the cycle is the shortest time that every period fits" {
  expect rhythm_of(sines("50", "100k")).length == 20_000_000_000
  expect rhythm_of(sines("50", "60")).length == 6 * 16_666_666_667
  expect rhythm_of(sines("60", "120")).length == 2 * 8_333_333_333
  expect rhythm_of(sines("60", "300k")).length == 5000 * 3_333_333
  expect rhythm_of(sines("50", "50.1")) fails NoRhythm.no_common_cycle
}

test "cycles start after the last thing that happens once in the run" {
  parts = "switch S1 a 0 period=1m duty=50% delay=2m"
  expect rhythm_of(parts) == Rhythm { start: 2_000_000_000, length: 1_000_000_000 }
  expect rhythm_of("{parts}; switch S2 a 0 at=1m,5m,1").start == 5_000_000_000
  expect rhythm_of("{parts}; switch S2 a 0 period=7m duty=50% delay=1") == rhythm_of(parts)
  expect rhythm_of("source V1 a 0 5; switch S1 a 0 at=1m") fails NoRhythm.nothing_repeats
}

test "the last values are read before a change that slides in ahead of the cycle's end" {
  load = "switch S2 a 0 frequency=1k duty=50%; switch S1 a 0 duty=45% frequency"

  // It's 50 ps early in each of 999 cycles. At 300 kHz it's late, and at 100 kHz on time.
  expect rhythm_of("{load}=150k").margin == 999 * 50
  expect rhythm_of("{load}={each("300k", "100k")}").margin == 0
}

test "in a common cycle, the faster of two switches gains a whole period" (size: u16, gap: u8) {
  fast = 100 + Int(size)
  slow = fast + 1 + Int(gap) % 4
  length =
    rhythm_of("switch A a 0 period={fast}p width=1p; switch B a 0 period={slow}p width=1p").length
  expect (F64(length) / F64(fast)).round() > (F64(length) / F64(slow)).round()
}
