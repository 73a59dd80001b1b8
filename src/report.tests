import ./body { Body, Room }
import ./fit { Placement }
import ./linkage { Dimensions, Linkage }
import ./samples { arch, upright_walker, walker }
import ./scraping { between }
import ./stride { Point }

test "the report gives each spacing, and how to put the toy together" {
  (_, words) = text(upright_walker, stride.from_doodle(arch, 60), 524_288, none).cut_text("Tried")
  expect words == """
     524,288 linkages at 64 crank angles each.
    The foot misses the stride by 1.25 mm (root mean square).

      frame   axle to pivot   60.0 mm
      crank   axle to pin     20.0 mm
      rocker  pivot to knee   55.0 mm
      leg     pin to knee     50.0 mm
              pin to foot     78.1 mm
              knee to foot   116.6 mm

    Lay the frame level with its axle on the left, and turn it 90.0° clockwise.
    Stack the frame, crank, rocker and leg from back to front, each in its own layer.
    Trim each dowel flush with the parts it joins. Only the axle may stick out, at the back.
    Looking from the pin to the pivot, put the knee on the left.
    Turn the crank clockwise to walk the stride as you drew it.

    """
}

fn report_of_miss(miss: F32, size: StrideSize) -> Text {
  text(Design { ..upright_walker, miss }, stride.from_doodle(arch, size), 524_288, none)
}

test "a poor fit is warned of just after the miss" {
  expect report_of_miss(1.004, 20).contains("by 1.00 mm (root mean square).\n\n  frame")
  expect report_of_miss(1.006, 20).contains("""
    by 1.01 mm (root mean square).
    That's a poor fit. Compare the two pictures before you cut any wood.

      frame
    """)
}

test "at every size, a fit is poor once its miss is printed as more than 5%" {
  for size in 20..=150 {
    limit = F32(size) / 20.0
    expect [0.0, limit, limit + 0.00499].all(miss => not is_poor_fit(miss, size))
    expect [limit + 0.00501, 10.0, 100.0].all(miss => is_poor_fit(miss, size))
  }
}

// Every other one of these is at or beside a tie.
test "the tilt is printed to the nearest tenth of a degree" {
  for twentieths in -3600..=3600 {
    tilt = motion.crank_direction(F64(twentieths) / 7200.0)
    design = Design { ..upright_walker, placement: Placement { ..upright_walker.placement, tilt } }
    degrees = tilt.y.atan2(tilt.x).to_degrees().abs().to_fixed(1)
    way = if twentieths < 0 { "clockwise" } else { "counterclockwise" }
    expect assembly_steps(design)[0].ends_with("turn it {degrees}° {way}.")
  }
}

// It stands well clear of the ground, and of its dowels.
const usual_toy = Design {
  ..upright_walker,
  placement: Placement { ..upright_walker.placement, tilt: Point { x: 1.0, y: 0.0 } },
  miss: 0.53,
}

test "the sweep, the bob and the toy that was passed over follow the warning, in that order" {
  body = Body { room: Room { width: 200, height: 200 }, legs: 4 }
  (design, target) = (Design { ..upright_walker, body }, stride.from_doodle(arch, 20))
  expect text(design, target, 9, Design { ..usual_toy, body }).contains("""
    before you cut any wood.
    The toy sweeps 157 mm wide and 108 mm high.
    On 4 legs, the body bobs by 17.5 mm.
    Without your limits, it would miss by 0.53 mm.

      frame
    """)
}

test "the ground and then the wood are given as reasons, each only if it's true of that toy" {
  // In 20 mm wood this crank comes within 0.5 mm of the pivot. Upside down, the foot is on top.
  rods: Linkage = Dimensions { ..walker, frame: 225, crank: 100, coupler: 225, rocker: 160 }
  (legs, wood, level) = (each(3, 5), each(14, 20), each(1.0, -1.0))
  body = Body { legs, wood }
  placement = Placement { ..usual_toy.placement, tilt: Point { x: F32(level), y: 0.0 } }
  passed_over = Design { ..usual_toy, linkage: rods, placement, body }
  shown = text(Design { ..upright_walker, body }, stride.from_doodle(arch, 60), 9, passed_over)

  ground = if level < 0.0 {
    "On {legs} legs, that toy would come too near the ground.\n"
  } else {
    ""
  }

  jam = if wood == 20 { "In 20 mm wood, that toy could jam.\n" } else { "" }
  expect between(shown, "it would miss by 0.53 mm.\n", "\n  frame") == ground + jam
}
