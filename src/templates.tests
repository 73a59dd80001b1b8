import random
import vectors { Vec2, vec2 }
import ./linkage { Dimensions }
import ./samples { any_linkage, upright_walker }
import ./scraping { attribute, between, to_number }

// Reads the center of a hole back from the sheet, with y upward. Its name comes after its circle.
fn hole(sheet: Str, part: Str, name: Str) -> Vec2<F64> {
  circles = between(sheet, "<g class=\"{part}\"", "</g>").split_text("<circle").list()
  circle = circles[1..].first_where(circle => circle.contains(">{name}<")) else panic("no {name}")
  vec2(to_number(between(circle, "cx=\"", "\"")), -to_number(between(circle, "cy=\"", "\"")))
}

test "holes on the sheet are as far apart as the simulated joints, and as labeled" (
  seed: u32,
  wood: Wood?,
) {
  var rng = random.new(seed)
  design = Design { ..upright_walker, linkage: any_linkage(edit rng), body: Body { wood } }
  sheet = svg(design)
  joints = design.pose(rng.float())
  spans = [
    ("frame", "axle", "pivot", joints.pivot - joints.axle),
    ("crank", "axle", "pin", joints.pin - joints.axle),
    ("rocker", "pivot", "knee", joints.knee - joints.pivot),
    ("leg", "pin", "knee", joints.knee - joints.pin),
    ("leg", "pin", "foot", joints.foot - joints.pin),
    ("leg", "knee", "foot", joints.foot - joints.knee),
  ]

  for (part, from, to, simulated) in spans {
    drawn = (hole(sheet, part, to) - hole(sheet, part, from)).length()
    expect drawn.is_near(F64(simulated.length()), 0.005)
    expect between(sheet, "{from} to {to} ", " mm") == drawn.to_fixed(1)
  }

  // The foot is on the same side of the leg on paper as it is in the simulation.
  pin = hole(sheet, "leg", "pin")
  drawn_side = (hole(sheet, "leg", "knee") - pin).cross(hole(sheet, "leg", "foot") - pin)
  expect drawn_side.is_near(F64((joints.knee - joints.pin).cross(joints.foot - joints.pin)), 1.0)
}

test "the sheet's unit is the millimeter" {
  expect svg(upright_walker).contains(`width="210mm" height="279mm" viewBox="0 0 210 279"`)
}

// The proofs cover the parts' holes and labels, and not the rest of the sheet.
test "the sheet has no other holes, and no character that XML forbids" (seed: u32, wood: Wood?) {
  var rng = random.new(seed)
  text = svg(Design { ..upright_walker, linkage: any_linkage(edit rng), body: Body { wood } })
  expect text.count("<circle") == 9 and text.count("<g ") == 4 and not text.contains("transform")
  expect text.bytes.all(byte => byte >= ' ' or byte == '\n')
}

test "the steps are below the widest leg, and 8 mm or more from the sheet's edge" {
  rods: Linkage = Dimensions {
    ..upright_walker.linkage,
    foot_across: each(-1, 1) * linkage.widest_leg,
  }

  wood: Wood = each(10..=20)
  sheet = svg(Design { ..upright_walker, linkage: rods, body: Body { legs: 4, wood } })
  steps = sheet.lines().filter(line => line.starts_with("<text x='18' y='"))
  expect steps.size == 6 and steps[5].contains(">Make 4 of each part, ")

  // Letters reach less than their size of 3.5 mm above the baseline, and less than 1 mm below it.
  outline = F64(wood) / 2.0 + 0.3
  var free_from = outline - min(hole(sheet, "leg", "foot").y, hole(sheet, "leg", "pin").y)
  for step in steps {
    baseline = to_number(between(step, "y='", "'"))
    expect baseline - 3.5 >= free_from
    free_from = baseline + 1.0
  }

  expect free_from <= 279.0 - 8.0
}

test "the title gives the wood's width if it was given, and nothing else changes at 14 mm" {
  usual = svg(upright_walker)
  expect usual.contains(">Drilling templates<")
  expect svg(Design { ..upright_walker, body: Body { wood: 14 } })
    == usual.replace(">Drilling templates<", ">Drilling templates for 14 mm wood<")
}

const part_holes: List<(Text, List<Text>)> = [
  ("frame", ["axle", "pivot"]),
  ("crank", ["axle", "pin"]),
  ("rocker", ["pivot", "knee"]),
  ("leg", ["pin", "knee", "foot"]),
]

test "each part is as wide as the wood, and clear of the edges, the words and the others" (
  seed: u32,
  wood: Wood,
  legs: body.Legs?,
) {
  var rng = random.new(seed)
  sheet =
    svg(Design { ..upright_walker, linkage: any_linkage(edit rng), body: Body { wood, legs } })
  radius = F64(wood) / 2.0

  // This goes down the sheet, and allows each line of words 1 mm below its baseline.
  title = between(sheet, "<text", "Drilling")
  expect attribute(title, "y") - attribute(title, "font-size") >= 8.0
  var free_from = attribute(between(sheet, "<text x=\"128\"", "Check"), "y") + 1.0
  for (part, names) in part_holes {
    drawn = between(sheet, "<g class=\"{part}\"", "</g>")
    expect attribute(between(drawn, "stroke=\"white\"", ">"), "stroke-width") == F64(wood)
    expect drawn.count(` r="2" `) == names.size

    label = attribute(between(drawn, "<text", ">"), "y")
    expect label - 3.5 >= free_from
    corners = between(drawn, "points=\"", "\"").words().list()
    expect corners.size == names.size + 1 and corners.first() == corners.last()
    for i, name in names {
      center = hole(sheet, part, name)
      (x, y) = (center.x, -center.y)
      expect corners[i] == "{x.to_fixed(1)},{y.to_fixed(1)}"
      expect 15.0 + radius <= x <= 195.0 - radius and 15.0 + radius <= y <= 264.0 - radius
      expect y - radius - 0.3 >= label + 1.0
      free_from = max(free_from, y + radius + 0.3)
    }
  }

  expect to_number(between(sheet, "<text x='18' y='", "'")) - 3.5 >= free_from
}

// In a broad typeface, "pivot" is 2.5 times its size long. It reaches 0.75 of its size above the
// baseline, and 0.21 below it.
test "a hole's name is between its cross and the edge of the wood" {
  wood: Wood = each(10..=20)
  sheet = svg(Design { ..upright_walker, body: Body { wood } })
  name = between(between(sheet, "<g class=\"rocker\"", "pivot</text>"), "</path>", ">")
  (size, drop) =
    (attribute(name, "font-size"), attribute(name, "y") + hole(sheet, "rocker", "pivot").y)
  expect drop - 0.75 * size >= 3.0
  expect (1.25 * size).hypot(drop + 0.21 * size) <= F64(wood) / 2.0
}
