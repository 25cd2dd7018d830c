import ./helpers { job_of }

// Returns the first sentence of each message.
fn faults(parts: Str) -> List<Text> {
  job = job_of("{parts}; run 1")
  _ = check(job.circuit) catch e { return e.messages.map(message => "{message.cut('.').0}") }
  []
}

test "each floating group is named with its parts" {
  expect faults("resistor R1 a 0 1; resistor R2 b c 1; capacitor C1 x x 1; inductor L1 d c 1")
    == ["no path to ground from nodes b, c, d, on R2, L1", "no path to ground from node x, on C1"]
  expect faults("source V1 a b 5; resistor R1 a b 1")
    == ["no path to ground from nodes a, b, on V1, R1"]
}

test "a loop of sources is named without the sources that only touch it" {
  expect faults(
    "source V1 a 0 1; resistor R1 a 0 1; source V2 c a 1; source V3 b a 1; source V4 0 b 1"
  ) == ["a loop is made only of voltage sources: V1, V3, V4"]
  expect faults("source V1 a 0 5; source V2 a 0 5")
    == ["a loop is made only of voltage sources: V1, V2"]
  expect faults("source V1 0 gnd 5") == ["a loop is made only of voltage sources: V1"]
}

test "both kinds of fault are reported together" {
  expect faults("source V1 a b 5; source V2 b a 5").size == 2
}

test "other loops and paths are fine" {
  expect faults("source V1 a 0 5; source V2 b 0 4; resistor R1 a b 1").is_empty()
  expect faults("source V1 a 0 5; inductor L1 a 0 1").is_empty()
  expect faults("capacitor C1 a b 1; capacitor C2 b 0 1").is_empty()
}
