// Holds each rating on a peak against every sample of a run.
import ./circuit { Circuit }
import ./peaks { Reading }
import ./ratings { Rating }
import ./sample { Sample }
import ./units { Instant }

// How hard a part has been pushed, against one of its ratings.
pub type Stress {
  pub readonly part: Size,
  pub readonly rating: Rating,
  pub readonly peak: Reading,
  // When the value first crossed the rating, and the picoseconds that it has spent beyond it.
  pub readonly first_over: Instant?,
  pub readonly time_over: F64,
}
  claim @peak.value >= 0.0

  // The verdict never contradicts the peak that's printed beside it.
  claim (@first_over is not none) == @rating.is_passed_by(@peak.value)

pub fn Stress.new(part: Size, rating: Rating) -> Stress {
  claim result.first_over is none and result.peak.value == 0.0
  claim result.part == part and identical(result.rating, rating)

  Stress { part, rating, peak: Reading { value: 0.0, time: 0 }, first_over: none, time_over: 0.0 }
}

fn Stress.add(edit self, wired: Circuit, sample: Sample) {
  spec load = load_in(sample, wired, old @part, old @rating)

  // One sample over the rating is enough, and nothing later clears it.
  claim (@first_over is not none) == (old @first_over is not none or @rating.is_passed_by(load))
  claim if load > old @peak.value {
    identical(@peak, Reading { value: load, time: sample.time })
  } else {
    identical(@peak, old @peak)
  }

  claim @part == old @part and identical(@rating, old @rating)

  (part, time) = (wired.parts[@part], sample.time)
  size = @rating.quantity.value(sample.point.across(part), sample.point.amps[@part]).abs()
  if size > @peak.value { @peak = Reading { value: size, time } }
  if @rating.is_exceeded_by(size) { @first_over = @first_over else time }

  // Only a sample can put a part over its rating. The curve up to it then gives the times.
  first = @first_over else return
  spell = @rating.spell_in(sample.curve(part, @part, @rating.quantity)) else return
  crossed = time - ((1.0 - spell.before) * sample.span).round().to_int_clamped(0, time)
  @first_over = min(first, crossed)
  @time_over += spell.over * sample.span
}

// What a sample puts on a part. A part or a node that isn't there gives NaN, which passes nothing.
spec fn load_in(sample: Sample, wired: Circuit, part: Int, rating: Rating) -> F64 {
  ends = wired.parts.get(part) else return F64.nan()
  from = sample.point.volts.get(ends.from) else return F64.nan()
  to = sample.point.volts.get(ends.to) else return F64.nan()
  amps = sample.point.amps.get(part) else return F64.nan()
  rating.load(from - to, amps)
}

pub spec fn is_overloaded(wired: Circuit, samples: [Sample]) -> Bool {
  any at, part in wired.parts {
    any rating in part.ratings {
      any sample in samples { rating.is_passed_by(load_in(sample, wired, at, rating)) }
    }
  }
}

// No sample puts more on the part than its peak, and unless that's 0, one did at the peak's time.
pub spec fn has_peak_of(stress: Stress, wired: Circuit, samples: [Sample]) -> Bool {
  (every sample in samples {
    not (load_in(sample, wired, stress.part, stress.rating) > stress.peak.value)
  })
    and (stress.peak.value == 0.0 or any sample in samples {
      sample.time == stress.peak.time
        and identical(load_in(sample, wired, stress.part, stress.rating), stress.peak.value)
    })
}

// If the part was ever over, its peak is that of all the samples. Otherwise it's that of the shown
// ones.
pub spec fn has_due_peak(
  stress: Stress,
  wired: Circuit,
  hidden: [Sample],
  shown: [Sample],
) -> Bool {
  if stress.rating.is_passed_by(stress.peak.value) {
    has_peak_of(stress, wired, hidden + shown)
  } else {
    has_peak_of(stress, wired, shown) and every sample in hidden {
      not stress.rating.is_passed_by(load_in(sample, wired, stress.part, stress.rating))
    }
  }
}

pub spec fn follows(all: [Stress], part: Int, rating: Rating) -> Bool {
  any stress in all { stress.part == part and identical(stress.rating, rating) }
}

// There's a stress for each of the circuit's ratings, and for no others.
pub spec fn are_ratings_of(all: [Stress], wired: Circuit) -> Bool {
  (every at, part in wired.parts {
    every rating in part.ratings { follows(all, at, rating) }
  })
    and every stress in all {
      stress.part < wired.parts.size
        and any rating in wired.parts[stress.part].ratings { identical(stress.rating, rating) }
    }
}

pub fn of_ratings(wired: Circuit) -> List<Stress> {
  claim are_ratings_of(result, wired)
  claim every stress in result { stress.peak.value == 0.0 }

  var all = List<Stress>()
  for at, part in wired.parts {
    for rating in part.ratings { all.push(Stress(at, rating)) }
  }

  all
}

// Forgets the peaks so far, apart from those that were past their ratings, which are never hidden.
pub fn forget_safe_peaks(edit all: [Stress]) {
  claim every at, stress in all {
    before = (old all)[at]
    stress.part == before.part
      and identical(stress.rating, before.rating)
      and if before.first_over is none {
        stress.peak.value == 0.0
      } else {
        identical(stress, before)
      }
  }

  for edit stress in all {
    if stress.first_over is none { stress = Stress(stress.part, stress.rating) }
  }
}

pub fn add(edit all: [Stress], wired: Circuit, samples: [Sample]) {
  claim every at, stress in all { has_taken_in(stress, (old all)[at], wired, samples) }

  for edit stress in all { add_to(edit stress, wired, samples) }
}

pub spec fn has_taken_in(
  stress: Stress,
  before: Stress,
  wired: Circuit,
  samples: [Sample],
) -> Bool {
  stress.part == before.part
    and identical(stress.rating, before.rating)
    and stress.peak.value >= before.peak.value
    and (every sample in samples {
      not (load_in(sample, wired, stress.part, stress.rating) > stress.peak.value)
    })
    and (identical(stress.peak, before.peak) or any sample in samples {
      sample.time == stress.peak.time
        and identical(load_in(sample, wired, stress.part, stress.rating), stress.peak.value)
    })
}

fn add_to(edit stress: Stress, wired: Circuit, samples: [Sample]) {
  claim has_taken_in(stress, old stress, wired, samples)

  for sample in samples { stress.add(wired, sample) }
}
