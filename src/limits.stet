// Whether a toy is within the toymaker's limits, and if not, why not. Nothing else decides that.
import ./body { Body }
import ./linkage { Linkage, usual_wood_never_jams }
import ./measures { Measures, least_standing_clearance }
import ./stride { Point }
import ./wood { is_wide }

pub data Verdict {
  is_too_large: Bool = false,    // for the room
  bobs_too_much: Bool = false,   // for the bob
  stands_too_low: Bool = false,  // on the legs
  could_jam: Bool = false,       // in the wood
  penalty: F32 = 0.0,            // This only steers the search, in millimeters of miss.
}

pub fn Verdict.is_within_limits(self) -> Bool {
  not (@is_too_large or @bobs_too_much or @stands_too_low or @could_jam)
}

// `tilt` is a placement's. The toy is only measured if a limit calls for that.
pub fn Verdict.new(body: Body, linkage: Linkage, tilt: Point) -> Verdict {
  claim result.penalty >= 0.0
  claim result.could_jam == not linkage.clears_dowels(body.wood_width())
  claim if result.could_jam { identical(result.penalty, F32.infinity()) }
  claim if not body.has_limits() { result.is_within_limits() }

  measured = if body.needs_measures() {
    by_measures(body, Measures(linkage, tilt, body.legs, body.wood_width()))
  } else {
    Verdict {}
  }

  if not could_jam(body, linkage) { return measured }

  // The search steers round a toy that jams, just as it does one that drags on the ground.
  Verdict { ..measured, could_jam: true, penalty: F32.infinity() }
}

pub inline fn could_jam(body: Body, linkage: Linkage) -> Bool {
  claim result == not linkage.clears_dowels(body.wood_width())

  proof usual_wood_never_jams(linkage, body.wood_width())
  is_wide(body.wood_width()) and not linkage.clears_dowels(body.wood_width())
}

fn by_measures(body: Body, measures: Measures) -> Verdict {
  claim result.penalty >= 0.0 and not result.could_jam
  claim if result.is_within_limits() and body.room is some(most) {
    measures.printed_width() <= most.width and measures.printed_height() <= most.height
  }

  claim if result.is_within_limits() and body.bob is some(most) {
    measures.stance is some(stance) and stance.printed_bob() <= most.tenths
  }

  claim if result.is_within_limits() and body.legs is not none {
    measures.stance is some(stance) and stance.capped_clearance >= 5.0
  }

  var verdict = Verdict { penalty: penalty(body, measures) }
  if body.room is some(room) {
    verdict.is_too_large =
      measures.printed_width() > room.width or measures.printed_height() > room.height
  }

  if body.legs is not none {
    stance = measures.stance else panic("a toy with legs has a stance")
    verdict.stands_too_low = not stance.is_on_feet()
    verdict.bobs_too_much = body.bob is some(limit) and stance.printed_bob() > limit.tenths
  }

  verdict
}

// How many millimeters of miss count as much as one over a limit. With much less, pools settle
// outside tight limits. With much more, they settle for the first toys that they find inside.
const room_weight = 2.0
const bob_weight = 10.0
const standing_weight = 5.0

pub fn penalty(body: Body, measures: Measures) -> F32 {
  claim result >= 0.0

  var total = F32(0)
  if body.room is some(room) {
    total += room_weight * over(measures.width, F32(room.width))
    total += room_weight * over(measures.height, F32(room.height))
  }

  if measures.stance is some(stance) {
    if body.bob is some(limit) {
      total += bob_weight * over(stance.bob, F32(limit.tenths) / 10.0)
    }

    total += standing_weight * over(least_standing_clearance, stance.capped_clearance)
  }

  total
}

fn over(measure: F32, limit: F32) -> F32 {
  if measure > limit { measure - limit } else { 0.0 }
}
