// Where each hole goes on the template sheet, in whole tenths of a millimeter from its top left.
import ./linkage { Linkage }

// A4's width and US Letter's height, so that it prints on either.
pub const sheet_width = 2100
pub const sheet_height = 2790

// How far the wood reaches around each hole's center.
pub const wood_radius = 70

const left_edge = 250
const leg_top = 1290

pub data Spot { x: Int, y: Int }
pub data Bar { from: Spot, to: Spot }
pub data Leg { pin: Spot, knee: Spot, foot: Spot }
pub data Layout { frame: Bar, crank: Bar, rocker: Bar, leg: Leg }

spec fn spacing_squared(a: Spot, b: Spot) -> Int {
  (a.x - b.x) * (a.x - b.x) + (a.y - b.y) * (a.y - b.y)
}

spec fn is_exactly(a: Spot, b: Spot, length: Int) -> Bool {
  spacing_squared(a, b) == length * length
}

// The spacing is within half a tenth of `length`.
spec fn rounds_to(a: Spot, b: Spot, length: Int) -> Bool {
  length > 0
    and (2 * length - 1) * (2 * length - 1) <= 4 * spacing_squared(a, b)
    and 4 * spacing_squared(a, b) < (2 * length + 1) * (2 * length + 1)
}

// The wood around it is at least 15 mm from each edge of the sheet.
pub spec fn is_on_paper(spot: Spot) -> Bool {
  150 <= spot.x - wood_radius
    and spot.x + wood_radius <= sheet_width - 150
    and 150 <= spot.y - wood_radius
    and spot.y + wood_radius <= sheet_height - 150
}

pub fn Layout.new(linkage: Linkage) -> Layout {
  claim is_exactly(result.frame.from, result.frame.to, linkage.frame)
  claim is_exactly(result.crank.from, result.crank.to, linkage.crank)
  claim is_exactly(result.rocker.from, result.rocker.to, linkage.rocker)
  claim is_exactly(result.leg.pin, result.leg.knee, linkage.coupler)
  claim rounds_to(result.leg.pin, result.leg.foot, linkage.pin_to_foot())
  claim rounds_to(result.leg.knee, result.leg.foot, linkage.knee_to_foot())

  // The leg isn't mirrored. The knee is to the right of the pin, so the foot's left is up the
  // sheet.
  claim result.leg.knee.x > result.leg.pin.x and result.leg.knee.y == result.leg.pin.y
  claim result.leg.foot.x - result.leg.pin.x == linkage.foot_along
  claim result.leg.pin.y - result.leg.foot.y == linkage.foot_across

  claim every bar in [result.frame, result.crank, result.rocker] {
    is_on_paper(bar.from) and is_on_paper(bar.to)
  }

  claim every spot in [result.leg.pin, result.leg.knee, result.leg.foot] { is_on_paper(spot) }

  pin = Spot { x: left_edge - min(0, linkage.foot_along), y: leg_top + max(0, linkage.foot_across) }
  Layout {
    frame: bar(540, linkage.frame),
    crank: bar(790, linkage.crank),
    rocker: bar(1040, linkage.rocker),
    leg: Leg {
      pin,
      knee: Spot { x: pin.x + linkage.coupler, y: pin.y },
      foot: Spot { x: pin.x + linkage.foot_along, y: pin.y - linkage.foot_across },
    },
  }
}

fn bar(y: Int, length: linkage.Rod) -> Bar {
  Bar { from: Spot { x: left_edge, y }, to: Spot { x: left_edge + length, y } }
}
