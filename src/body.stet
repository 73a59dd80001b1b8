// What the toymaker has said about the toy's body, and which toys suit it.
import ./decimals { tenths_text }
import ./linkage { Linkage }
import ./measures { Measures, least_standing_clearance }
import ./stride { Point }
import ./wood { Wood, is_wide, usual_wood }

pub type RoomSide = Int where 1 <= it <= 1000

// The most that the toy may sweep, in millimeters.
pub data Room { width: RoomSide, height: RoomSide }

pub Room is Shown {
  fn text(self) -> Text { "{@width}x{@height}" }
}

pub Room is FromText {
  misfit = "has to be WIDTHxHEIGHT, such as 150x120, in whole millimeters from 1 to 1000"

  fn read(text: Str) -> Room? {
    (width, some(height)) = text.cut('x') else return none
    Room { width: try read_side(width), height: try read_side(height) }
  }
}

fn read_side(digits: Str) -> RoomSide? { RoomSide.of(try digits.parse_digits(10)) }

// How many copies of the linkage stand side by side, with their cranks evenly spaced.
pub type Legs = Int where 2 <= it <= 6

pub type BobTenths = Int where 1 <= it <= 1500

// The most that the body may bob.
pub data Bob { tenths: BobTenths }

pub Bob is Shown {
  fn text(self) -> Text { tenths_text(@tenths) }
}

pub Bob is FromText {
  misfit = "has to be from 0.1 to 150 millimeters, with one decimal at most"

  // A Decimal would also take 1.20 and 1e1.
  fn read(text: Str) -> Bob? {
    (whole, fraction) = text.cut('.')
    decimal = fraction else "0"
    if decimal.size != 1 { return none }
    Bob { tenths: try BobTenths.of(try (whole + decimal).parse_digits(10)) }
  }
}

pub data Body { room: Room? = none, legs: Legs? = none, bob: Bob? = none, wood: Wood? = none }
  where bob is none or legs is not none

pub fn Body.wood_width(self) -> Wood { @wood else usual_wood }

// Legs and wide wood are limits too, since some linkages would hit the ground or jam.
pub fn Body.has_limits(self) -> Bool { @needs_measures() or is_wide(@wood_width()) }

fn Body.needs_measures(self) -> Bool { @room is not none or @legs is not none }

pub data Verdict { is_allowed: Bool, penalty: F32 }

// Returns none if there are no limits, without measuring the toy.
pub fn Body.verdict(self, linkage: Linkage, tilt: Point) -> Verdict? {
  claim (result is not none) == @has_limits()
  claim if result is some(verdict) { verdict.penalty >= 0.0 }
  claim if result is some(verdict) and verdict.is_allowed { linkage.clears_dowels(@wood_width()) }

  if not @has_limits() { return none }

  // The search steers round a toy that jams, just as it does one that drags on the ground.
  if not linkage.clears_dowels(@wood_width()) {
    return Verdict { is_allowed: false, penalty: F32.infinity() }
  }

  if not @needs_measures() { return Verdict { is_allowed: true, penalty: 0.0 } }

  measures = Measures(linkage, tilt, @legs, @wood_width())
  Verdict { is_allowed: @allows(measures), penalty: @penalty(measures) }
}

pub fn Body.allows(self, measures: Measures) -> Bool {
  claim if result and @room is some(most) {
    measures.printed_width() <= most.width and measures.printed_height() <= most.height
  }

  claim if result and @bob is some(most) {
    measures.stance is some(stance) and stance.printed_bob() <= most.tenths
  }

  claim if result and @legs is not none {
    measures.stance is some(stance) and stance.capped_clearance >= 5.0
  }

  if @legs is not none and not (measures.stance?.is_on_feet() else false) { return false }

  if @room is some(room) {
    if measures.printed_width() > room.width or measures.printed_height() > room.height {
      return false
    }
  }

  limit = @bob else return true
  measures.stance is some(stance) and stance.printed_bob() <= limit.tenths
}

// How many millimeters of miss count as much as one over a limit. With much less, pools settle
// outside tight limits. With much more, they settle for the first toys that they find inside.
const room_weight = 2.0
const bob_weight = 10.0
const standing_weight = 5.0

// This only steers the search. Whether a toy may be chosen is up to `allows`.
pub fn Body.penalty(self, measures: Measures) -> F32 {
  claim result >= 0.0

  var total = F32(0)
  if @room is some(room) {
    total += room_weight * over(measures.width, F32(room.width))
    total += room_weight * over(measures.height, F32(room.height))
  }

  if measures.stance is some(stance) {
    if @bob is some(limit) {
      total += bob_weight * over(stance.bob, F32(limit.tenths) / 10.0)
    }

    total += standing_weight * over(least_standing_clearance, stance.capped_clearance)
  }

  total
}

fn over(measure: F32, limit: F32) -> F32 {
  if measure > limit { measure - limit } else { 0.0 }
}
