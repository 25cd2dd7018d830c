// Holds each rating on a figure against the means of the settled cycle.
import ./circuit { Circuit }
import ./heat { Means }
import ./ratings { CycleRating }

// `size` is none if there was no settled cycle.
pub data CycleStress { part: Size, rating: CycleRating, size: F64? }

pub fn CycleStress.is_over(self) -> Bool {
  claim result == (@size is some(found) and @rating.is_passed_by(found))

  @size is some(size) and ratings.exceeds(size, @rating.limit)
}

spec fn follows(all: [CycleStress], part: Int, rating: CycleRating) -> Bool {
  any stress in all { stress.part == part and identical(stress.rating, rating) }
}

// The rating is its part's, and the size is that of its part's figure, if there is one.
spec fn is_stress_of(stress: CycleStress, wired: Circuit, means: List<Means>?) -> Bool {
  part = wired.parts.get(stress.part) else return false
  if not any rating in part.cycle_ratings { identical(stress.rating, rating) } { return false }
  measured = means else return stress.size is none
  measured.get(stress.part) is some(own)
    and stress.size is some(size)
    and identical(size, own.figure(stress.rating.figure).abs())
}

pub spec fn are_stresses_of(all: [CycleStress], wired: Circuit, means: List<Means>?) -> Bool {
  (every at, part in wired.parts {
    every rating in part.cycle_ratings { follows(all, at, rating) }
  }) and every stress in all { is_stress_of(stress, wired, means) }
}

pub fn of_ratings(wired: Circuit, means: List<Means>?) -> List<CycleStress> {
  claim are_stresses_of(result, wired, means)

  var all = List<CycleStress>()
  for at, part in wired.parts {
    for rating in part.cycle_ratings {
      size = means.map(measured => measured[at].value(rating.figure).abs())
      all.push(CycleStress { part: at, rating, size })
    }
  }

  all
}
