import ./helpers { job_of }

fn solved(parts: Str, seconds: F64 = 1.0, stored: F64 = 0.0) -> Point {
  job = job_of("{parts}; run 1")
  (values, zeros) = (job.circuit.parts.map(_ => stored), job.circuit.parts.map(_ => 0.0))
  clock = Timeline(job.circuit.parts.map(part => part.device.schedule()), job.duration)
  stage = Stage { clock, later: 0.0, seconds, stored: values, carried: zeros }
  var point = Point.zero(job.circuit), solver = Solver(job.circuit)
  _ = solver.solve(job.circuit, stage, edit point, 100) else panic("no solution")
  point
}

test "a divider, whose source carries a negative current as it supplies power" {
  point = solved("source V1 a 0 12; resistor R1 a b 0.5; resistor R2 b 0 5.5")
  expect point.volts[2].is_near(11.0, 1e-12)
  expect point.amps[0].is_near(-2.0, 1e-12)
  expect point.amps[1].is_near(2.0, 1e-12)
  expect point.amps[2].is_near(2.0, 1e-12)
}

test "capacitors and inductors go on from what they stored" {
  // v = 1 + 2 i / 4, and i = 10 - v.
  charging = solved("source V1 a 0 10; resistor R1 a b 1; capacitor C1 b 0 4", 2.0, 1.0)
  expect charging.volts[2].is_near(4.0, 1e-12)

  // i = 1 + 2 v / 4, and v = 10 - i.
  rising = solved("source V1 a 0 10; resistor R1 a b 1; inductor L1 b 0 4", 2.0, 1.0)
  expect rising.amps[2].is_near(4.0, 1e-12)
}

test "a nano-ohm doesn't round away the gigaohms around it" {
  point = solved("source V1 a 0 10; resistor R1 a b 1G; resistor R2 b c 1n; resistor R3 c 0 3G")
  expect point.volts[2].is_near(7.5, 1e-9)
}

test "a diode drops its given voltage at 1 A, and more across its resistance" {
  point = solved("source V1 a 0 1000.5; resistor R1 a b 1k; diode D1 b 0 drop=0.4 resistance=0.1")
  expect point.volts[2].is_near(0.5, 1e-6)
  expect point.amps[2].is_near(1.0, 1e-6)
}

test "a reversed diode passes only its saturation current and its leak" {
  point = solved("source V1 a 0 100; diode D1 0 a saturation=1u")
  expect point.amps[1].is_near(-1.1e-6, 1e-12)
}

test "a diode straight across a large source doesn't overflow" {
  point = solved("source V1 a 0 1k; diode D1 a 0 resistance=1")
  expect point.amps[1].is_near(999.067, 0.001)
}

// Elimination only fills in between a part's unknowns, so this keeps a step's time from growing as
// the cube of a ladder's length.
test "each part of a ladder has its unknowns side by side" {
  ohms = each(0.5, 2.0)
  rungs = List.filled_by(50, at => {
    "resistor R{at} {at + 1} {at + 2} {ohms}; capacitor C{at} {at + 2} 0 1"
  })

  wired = job_of("source V1 1 0 1; {rungs.join("; ")}; run 1").circuit
  var places = Places {}
  places.assign(wired, wired.parts.map(part => Line {
    ohms: if part.to == 0 { 0.0 } else { ohms },
  }))

  for at, part in wired.parts {
    from = places.of_node[part.from]
    if part.to != ground { expect 0 < places.of_node[part.to] - from <= 3 }
    expect 0 < places.of_part[at] - from <= 4
  }
}
