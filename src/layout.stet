// Where everything goes on the template sheet, in whole tenths of a millimeter from its top left.
//
// The heading is at the top, and the assembly steps are at the bottom. The parts stand on the
// steps, so they move up if there are more steps. `Layout.new` claims that it all fits.
import ./linkage { Linkage, Rod, widest_leg }
import ./wood { Wood, is_wide, usual_wood, wood_radius }

// A4's width and US Letter's height, so that it prints on either.
pub const sheet_width = 2100
pub const sheet_height = 2790

// Where each line of words starts, and where each part's leftmost hole is.
pub const words_left = 180
const left_edge = 250

// Letters reach less than their size above their baseline, and less than their drop below it.
pub const letter_size = 35
const letter_drop = 10
const line_height = letter_size + letter_drop

// How many steps `report.assembly_steps` may give.
const most_steps = 6
const bottom_margin = 80
const first_step_y = sheet_height - bottom_margin - letter_drop - (most_steps - 1) * line_height

// `pitch` is from each part's top hole to the next one's. Wide wood gets its room from the top of
// the sheet.
table Spacing | widest_wood: Wood | title_y: Int | pitch: Int {
  usual       | usual_wood        | 200          | 250
  wide        | 20                | 140          | 270
}

fn spacing_for(wood: Wood) -> Spacing {
  if is_wide(wood) { :wide } else { :usual }
}

// How far down the leg's top hole is. The widest leg's wood ends a line above the first step.
fn Spacing.leg_y(self) -> Int {
  first_step_y - line_height - wood_radius(@widest_wood) - widest_leg
}

pub data Spot { x: Int, y: Int }
pub data Bar { from: Spot, to: Spot }
pub data Leg { pin: Spot, knee: Spot, foot: Spot }
pub data Layout { frame: Bar, crank: Bar, rocker: Bar, leg: Leg }

spec fn spacing_squared(a: Spot, b: Spot) -> Int {
  (a.x - b.x) * (a.x - b.x) + (a.y - b.y) * (a.y - b.y)
}

spec fn is_exactly(a: Spot, b: Spot, length: Int) -> Bool {
  spacing_squared(a, b) == length * length
}

// The spacing is within half a tenth of `length`.
spec fn rounds_to(a: Spot, b: Spot, length: Int) -> Bool {
  length > 0
    and (2 * length - 1) * (2 * length - 1) <= 4 * spacing_squared(a, b)
    and 4 * spacing_squared(a, b) < (2 * length + 1) * (2 * length + 1)
}

// The wood around it is at least 15 mm from each edge of the sheet.
pub spec fn is_on_paper(spot: Spot, wood: Wood) -> Bool {
  150 <= spot.x - 5 * wood
    and spot.x + 5 * wood <= sheet_width - 150
    and 150 <= spot.y - 5 * wood
    and spot.y + 5 * wood <= sheet_height - 150
}

// There's 7 mm or more between the wood of the two parts, which the lower one's label needs.
spec fn is_clear_above(upper: Bar, lower: [Spot], wood: Wood) -> Bool {
  every spot in lower { spot.y - max(upper.from.y, upper.to.y) >= 10 * wood + 70 }
}

pub fn Layout.new(linkage: Linkage, wood: Wood) -> Layout {
  claim is_exactly(result.frame.from, result.frame.to, linkage.frame)
  claim is_exactly(result.crank.from, result.crank.to, linkage.crank)
  claim is_exactly(result.rocker.from, result.rocker.to, linkage.rocker)
  claim is_exactly(result.leg.pin, result.leg.knee, linkage.coupler)
  claim rounds_to(result.leg.pin, result.leg.foot, linkage.pin_to_foot())
  claim rounds_to(result.leg.knee, result.leg.foot, linkage.knee_to_foot())

  // The leg isn't mirrored. The knee is to the right of the pin, so the foot's left is up the
  // sheet.
  claim result.leg.knee.x > result.leg.pin.x and result.leg.knee.y == result.leg.pin.y
  claim result.leg.foot.x - result.leg.pin.x == linkage.foot_along
  claim result.leg.pin.y - result.leg.foot.y == linkage.foot_across

  claim every bar in [result.frame, result.crank, result.rocker] {
    is_on_paper(bar.from, wood) and is_on_paper(bar.to, wood)
  }

  claim every spot in [result.leg.pin, result.leg.knee, result.leg.foot] { is_on_paper(spot, wood) }

  claim is_clear_above(result.frame, [result.crank.from, result.crank.to], wood)
  claim is_clear_above(result.crank, [result.rocker.from, result.rocker.to], wood)
  claim is_clear_above(result.rocker, [result.leg.pin, result.leg.knee, result.leg.foot], wood)

  // The parts are clear of the words above and below them.
  claim result.frame.from.y - 5 * wood - label_gap - letter_size
    >= Heading(wood).ruler_label.y + letter_drop
  claim every spot in [result.leg.pin, result.leg.knee, result.leg.foot] {
    spot.y + 5 * wood < step_at(0).y - letter_size
  }

  (leg_y, pitch) = (spacing_for(wood).leg_y(), spacing_for(wood).pitch)
  pin = Spot { x: left_edge - min(0, linkage.foot_along), y: leg_y + max(0, linkage.foot_across) }

  Layout {
    frame: bar(leg_y - 3 * pitch, linkage.frame),
    crank: bar(leg_y - 2 * pitch, linkage.crank),
    rocker: bar(leg_y - pitch, linkage.rocker),
    leg: Leg {
      pin,
      knee: Spot { x: pin.x + linkage.coupler, y: pin.y },
      foot: Spot { x: pin.x + linkage.foot_along, y: pin.y - linkage.foot_across },
    },
  }
}

fn bar(y: Int, length: Rod) -> Bar {
  Bar { from: Spot { x: left_edge, y }, to: Spot { x: left_edge + length, y } }
}

// Where each line's baseline starts, and the top left of the ruler, which is 100 mm long.
pub data Heading { title: Spot, advice: Spot, ruler: Spot, ruler_label: Spot }

pub fn Heading.new(wood: Wood) -> Heading {
  y = spacing_for(wood).title_y
  Heading {
    title: Spot { x: words_left, y },
    advice: Spot { x: words_left, y: y + 60 },
    ruler: Spot { x: left_edge, y: y + 80 },
    ruler_label: Spot { x: left_edge + 1030, y: y + 112 },
  }
}

// Where an assembly step's baseline starts.
pub fn step_at(index: Int) -> Spot {
  require 0 <= index < most_steps

  Spot { x: words_left, y: first_step_y + index * line_height }
}

// From the baseline of a part's label down to its wood.
const label_gap = 20

pub fn label_y(holes: [Spot], wood: Wood) -> Size {
  top = holes.map(hole => hole.y).min() else panic("a part has holes")
  top - wood_radius(wood) - label_gap
}

// The size of a hole's name, and how far below the hole it stands.
pub data Lettering { size: Size, drop: Size }

// A name fits between the hole's cross and the edge of the wood, so that the saw leaves it on.
pub table lettering(wood: Wood) -> Lettering {
  10   => Lettering { size: 16, drop: 42 }
  11   => Lettering { size: 18, drop: 45 }
  12   => Lettering { size: 21, drop: 48 }
  13   => Lettering { size: 23, drop: 51 }
  else => Lettering { size: 25, drop: 53 }
}
