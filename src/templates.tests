import random
import vectors { Vec2, vec2 }
import ./body { Body }
import ./linkage { Dimensions }
import ./samples { any_linkage, upright_walker }
import ./scraping { between, to_number }

// Reads the center of a hole back from the sheet, with y upward. Its name comes after its circle.
fn hole(sheet: Str, part: Str, name: Str) -> Vec2<F64> {
  circles = between(sheet, "<g class=\"{part}\"", "</g>").split_text("<circle").list()
  circle = circles[1..].first_where(circle => circle.contains(">{name}<")) else panic("no {name}")
  vec2(to_number(between(circle, "cx=\"", "\"")), -to_number(between(circle, "cy=\"", "\"")))
}

test "holes on the sheet are as far apart as the simulated joints, and as labeled" (seed: u32) {
  var rng = random.new(seed)
  design = Design { ..upright_walker, linkage: any_linkage(edit rng) }
  sheet = svg(design)
  joints = design.pose(rng.float())
  spans = [
    ("frame", "axle", "pivot", joints.pivot - joints.axle),
    ("crank", "axle", "pin", joints.pin - joints.axle),
    ("rocker", "pivot", "knee", joints.knee - joints.pivot),
    ("leg", "pin", "knee", joints.knee - joints.pin),
    ("leg", "pin", "foot", joints.foot - joints.pin),
    ("leg", "knee", "foot", joints.foot - joints.knee),
  ]

  for (part, from, to, simulated) in spans {
    drawn = (hole(sheet, part, to) - hole(sheet, part, from)).length()
    expect drawn.is_near(F64(simulated.length()), 0.005)
    expect between(sheet, "{from} to {to} ", " mm") == drawn.to_fixed(1)
  }

  // The foot is on the same side of the leg on paper as it is in the simulation.
  pin = hole(sheet, "leg", "pin")
  drawn_side = (hole(sheet, "leg", "knee") - pin).cross(hole(sheet, "leg", "foot") - pin)
  expect drawn_side.is_near(F64((joints.knee - joints.pin).cross(joints.foot - joints.pin)), 1.0)
}

test "the sheet's unit is the millimeter" {
  expect svg(upright_walker).contains(`width="210mm" height="279mm" viewBox="0 0 210 279"`)
}

// The proofs cover the parts' holes and labels, and not the rest of the sheet.
test "the sheet has no other holes, and no character that XML forbids" (seed: u32) {
  var rng = random.new(seed)
  text = svg(Design { ..upright_walker, linkage: any_linkage(edit rng) })
  expect text.count("<circle") == 9 and text.count("<g ") == 4 and not text.contains("transform")
  expect text.bytes.all(byte => byte >= ' ' or byte == '\n')
}

test "the steps are below the widest leg, and 8 mm or more from the sheet's edge" {
  rods: Linkage = Dimensions {
    ..upright_walker.linkage,
    foot_across: each(-1, 1) * linkage.widest_leg,
  }

  sheet = svg(Design { ..upright_walker, linkage: rods, body: Body { legs: 4 } })
  steps = sheet.lines().filter(line => line.starts_with("<text x='18' y='"))
  expect steps.size == 5 and steps[4].contains(">Make 4 of each part, ")

  // Letters reach less than their size of 3.5 mm above the baseline, and less than 1 mm below it.
  var free_from = 7.3 - min(hole(sheet, "leg", "foot").y, hole(sheet, "leg", "pin").y)
  for step in steps {
    baseline = to_number(between(step, "y='", "'"))
    expect baseline - 3.5 >= free_from
    free_from = baseline + 1.0
  }

  expect free_from <= 279.0 - 8.0
}
