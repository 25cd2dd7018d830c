import ./helpers { job_of }
import ./nodal { Point }

fn sample_of(volts: F64, time: Instant, span: F64, is_level: Bool = false) -> Sample {
  Sample {
    point: Point { volts: [0.0, volts], amps: [0.0], junctions: [0.0] },
    time,
    span,
    is_level,
  }
}

test "a jump counts toward a cycle's ripple, but takes no time in its mean" {
  var meter = Meter(job_of("switch S a 0 period=4p duty=50%; run 16p"))
  for start in 0..16 by 4 {
    meter.add(start + 1, [sample_of(100.0, start, 0.0), sample_of(2.0, start + 1, 1.0, true)])
    meter.add(start + 4, [sample_of(6.0, start + 4, 3.0)])
  }

  :settled(settled) = meter.verdict() else panic("not settled")
  expect settled.shapes == [Shape { low: 2.0, high: 100.0, mean: 3.5, last: 6.0 }]
}
