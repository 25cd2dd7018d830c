import ./helpers { job_of }
import ./nodal { Point }
import ./sample { Approach, Course }

fn point_of(volts: F64) -> Point { Point { volts: [0.0, volts], amps: [0.0], junctions: [0.0] } }

fn sample_of(volts: F64, time: Instant, span: F64, take approach: Approach) -> Sample {
  Sample { point: point_of(volts), time, span, approach }
}

test "a jump counts toward a cycle's ripple, but takes no time in its mean" {
  var meter = Meter(job_of("switch S a 0 period=4p duty=50%; run 16p"))
  for start in 0..16 by 4 {
    jump = Sample.at_instant(point_of(100.0), start)
    meter.add(start + 1, [jump, sample_of(2.0, start + 1, 1.0, :level)])

    // The meter goes by the ends, whatever the inner point is.
    course = Course { start: point_of(2.0), inner: point_of(3.0) }
    meter.add(start + 4, [sample_of(6.0, start + 4, 3.0, :curved(course))])
  }

  :settled(settled) = meter.verdict() else panic("not settled")
  expect settled.shapes == [Shape { low: 2.0, high: 100.0, mean: 3.5, last: 6.0 }]
}
