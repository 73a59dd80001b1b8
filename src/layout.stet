// Where each hole goes on the template sheet, in whole tenths of a millimeter from its top left.
import ./linkage { Linkage }
import ./wood { Wood, is_wide }

// A4's width and US Letter's height, so that it prints on either.
pub const sheet_width = 2100
pub const sheet_height = 2790

const left_edge = 250

// How far down the title is, and each part's top hole. The widest leg leaves nothing to spare above
// the assembly steps, so wide wood gets its room from the top of the sheet.
pub table Rows | title: Int | frame: Int | crank: Int | rocker: Int | leg: Int {
  usual        | 200        | 510        | 760        | 1010        | 1260
  wide         | 140        | 420        | 690        | 960         | 1230
}

pub fn rows_for(wood: Wood) -> Rows {
  if is_wide(wood) { :wide } else { :usual }
}

pub data Spot { x: Int, y: Int }
pub data Bar { from: Spot, to: Spot }
pub data Leg { pin: Spot, knee: Spot, foot: Spot }
pub data Layout { frame: Bar, crank: Bar, rocker: Bar, leg: Leg }

spec fn spacing_squared(a: Spot, b: Spot) -> Int {
  (a.x - b.x) * (a.x - b.x) + (a.y - b.y) * (a.y - b.y)
}

spec fn is_exactly(a: Spot, b: Spot, length: Int) -> Bool {
  spacing_squared(a, b) == length * length
}

// The spacing is within half a tenth of `length`.
spec fn rounds_to(a: Spot, b: Spot, length: Int) -> Bool {
  length > 0
    and (2 * length - 1) * (2 * length - 1) <= 4 * spacing_squared(a, b)
    and 4 * spacing_squared(a, b) < (2 * length + 1) * (2 * length + 1)
}

// The wood around it is at least 15 mm from each edge of the sheet.
pub spec fn is_on_paper(spot: Spot, wood: Wood) -> Bool {
  150 <= spot.x - 5 * wood
    and spot.x + 5 * wood <= sheet_width - 150
    and 150 <= spot.y - 5 * wood
    and spot.y + 5 * wood <= sheet_height - 150
}

// There's 7 mm or more between the wood of the two parts, which the lower one's label needs.
spec fn is_clear_above(upper: Bar, lower: [Spot], wood: Wood) -> Bool {
  every spot in lower { spot.y - max(upper.from.y, upper.to.y) >= 10 * wood + 70 }
}

pub fn Layout.new(linkage: Linkage, wood: Wood) -> Layout {
  claim is_exactly(result.frame.from, result.frame.to, linkage.frame)
  claim is_exactly(result.crank.from, result.crank.to, linkage.crank)
  claim is_exactly(result.rocker.from, result.rocker.to, linkage.rocker)
  claim is_exactly(result.leg.pin, result.leg.knee, linkage.coupler)
  claim rounds_to(result.leg.pin, result.leg.foot, linkage.pin_to_foot())
  claim rounds_to(result.leg.knee, result.leg.foot, linkage.knee_to_foot())

  // The leg isn't mirrored. The knee is to the right of the pin, so the foot's left is up the
  // sheet.
  claim result.leg.knee.x > result.leg.pin.x and result.leg.knee.y == result.leg.pin.y
  claim result.leg.foot.x - result.leg.pin.x == linkage.foot_along
  claim result.leg.pin.y - result.leg.foot.y == linkage.foot_across

  claim every bar in [result.frame, result.crank, result.rocker] {
    is_on_paper(bar.from, wood) and is_on_paper(bar.to, wood)
  }

  claim every spot in [result.leg.pin, result.leg.knee, result.leg.foot] { is_on_paper(spot, wood) }

  claim is_clear_above(result.frame, [result.crank.from, result.crank.to], wood)
  claim is_clear_above(result.crank, [result.rocker.from, result.rocker.to], wood)
  claim is_clear_above(result.rocker, [result.leg.pin, result.leg.knee, result.leg.foot], wood)

  rows = rows_for(wood)
  pin = Spot {
    x: left_edge - min(0, linkage.foot_along),
    y: rows.leg + max(0, linkage.foot_across),
  }

  Layout {
    frame: bar(rows.frame, linkage.frame),
    crank: bar(rows.crank, linkage.crank),
    rocker: bar(rows.rocker, linkage.rocker),
    leg: Leg {
      pin,
      knee: Spot { x: pin.x + linkage.coupler, y: pin.y },
      foot: Spot { x: pin.x + linkage.foot_along, y: pin.y - linkage.foot_across },
    },
  }
}

fn bar(y: Int, length: linkage.Rod) -> Bar {
  Bar { from: Spot { x: left_edge, y }, to: Spot { x: left_edge + length, y } }
}
