import ./body { Bob, Room }
import ./measures { Stance }

const tight = Body { room: Room { width: 150, height: 120 }, legs: 4, bob: Bob { tenths: 20 } }
const steady = Stance { bob: 2.0, capped_clearance: 5.0 }
const at_limits = Measures { width: 150.0, height: 120.0, stance: steady }

test "a toy that's just at its limits is within them, with no penalty" {
  verdict = by_measures(tight, at_limits)
  expect verdict.is_within_limits() and verdict.penalty == 0.0
}

test "one that's a hair over any of them isn't, but legs alone only limit how it stands" {
  (measures, reason) = each(
    (Measures { ..at_limits, width: 150.001 }, Verdict { is_too_large: true }),
    (Measures { ..at_limits, height: 120.001 }, Verdict { is_too_large: true }),
    (
      Measures { ..at_limits, stance: Stance { ..steady, bob: 2.001 } },
      Verdict { bobs_too_much: true },
    ),
    (
      Measures { ..at_limits, stance: Stance { ..steady, capped_clearance: 4.999 } },
      Verdict { stands_too_low: true },
    ),
  )
  verdict = by_measures(tight, measures)
  expect not verdict.is_within_limits() and verdict.penalty > 0.0
  expect Verdict { ..verdict, penalty: 0.0 } == reason
  expect by_measures(Body { legs: 4 }, measures).is_within_limits() == not reason.stands_too_low
}
