// What the toymaker has said about the toy's body. limits.stet says which toys suit it.
import ./decimals { tenths_text }
import ./wood { Wood, is_wide, usual_wood }

pub type RoomSide = Int where 1 <= it <= 1000

// The most that the toy may sweep, in millimeters.
pub data Room { width: RoomSide, height: RoomSide }

pub Room is Shown {
  fn text(self) -> Text { "{@width}x{@height}" }
}

pub Room is FromText {
  misfit = "has to be WIDTHxHEIGHT, such as 150x120, in whole millimeters from 1 to 1000"

  fn read(text: Str) -> Room? {
    (width, some(height)) = text.cut('x') else return none
    Room { width: try read_side(width), height: try read_side(height) }
  }
}

fn read_side(digits: Str) -> RoomSide? { RoomSide.of(try digits.parse_digits(10)) }

// How many copies of the linkage stand side by side, with their cranks evenly spaced.
pub type Legs = Int where 2 <= it <= 6

pub type BobTenths = Int where 1 <= it <= 1500

// The most that the body may bob.
pub data Bob { tenths: BobTenths }

pub Bob is Shown {
  fn text(self) -> Text { tenths_text(@tenths) }
}

pub Bob is FromText {
  misfit = "has to be from 0.1 to 150 millimeters, with one decimal at most"

  // A Decimal would also take 1.20 and 1e1.
  fn read(text: Str) -> Bob? {
    (whole, fraction) = text.cut('.')
    decimal = fraction else "0"
    if decimal.size != 1 { return none }
    Bob { tenths: try BobTenths.of(try (whole + decimal).parse_digits(10)) }
  }
}

pub data Body { room: Room? = none, legs: Legs? = none, bob: Bob? = none, wood: Wood? = none }
  where bob is none or legs is not none

pub fn Body.wood_width(self) -> Wood { @wood else usual_wood }

// Legs and wide wood are limits too, since some linkages would hit the ground or jam.
pub fn Body.has_limits(self) -> Bool { @needs_measures() or is_wide(@wood_width()) }

pub fn Body.needs_measures(self) -> Bool { @room is not none or @legs is not none }
