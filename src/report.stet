// What the command prints about the design that it found.
import ./decimals { tenths_text }
import ./design { Design }
import ./fit
import ./motion { angle_count }
import ./plot { Loop }
import ./stride { Stride, StrideSize }

// A miss of more than this share of the stride's size gets a warning.
const poor_fit_percent = 5

const ran_on_line = "Your doodle runs on past its start, so the rest was left out."
const poor_fit_line = "That's a poor fit. Compare the two pictures before you cut any wood."

// `passed_over` is the toy that the limits ruled out, if they did.
pub fn text(design: Design, stride: Stride, tried: Int, passed_over: Design?) -> Text {
  // The plots are of the stride and of this design's foot.
  claim before plot.side_by_side(left, right) {
    identical(left.points, stride.marks[..]) and design.is_foot_path(right.points)
  }

  claim any plot.side_by_side returned picture { result.starts_with(picture) }

  path = design.foot_path()
  picture = plot.side_by_side(
    Loop { title: "Your stride", points: stride.marks },
    Loop { title: "The foot's path", points: path },
  )

  rods = design.linkage
  wood_row = if design.body.wood is some(width) {
    "\n  wood    width          {column(10 * width)}"
  } else {
    ""
  }

  """
    {picture}
    {search_summary(design, stride, tried, passed_over).join("\n")}

      frame   axle to pivot  {column(rods.frame)}
      crank   axle to pin    {column(rods.crank)}
      rocker  pivot to knee  {column(rods.rocker)}
      leg     pin to knee    {column(rods.coupler)}
              pin to foot    {column(rods.pin_to_foot())}
              knee to foot   {column(rods.knee_to_foot())}{wood_row}

    {assembly_steps(design).join("\n")}

    """
}

fn search_summary(design: Design, stride: Stride, tried: Int, passed_over: Design?) -> List<Text> {
  var lines = List<Text>()
  if stride.ran_on { lines.push(ran_on_line) }
  lines.push("Tried {tried.with_commas()} linkages at {angle_count} crank angles each.")
  lines.push(fit_sentence(design))
  if is_poor_fit(design.miss, stride.size) { lines.push(poor_fit_line) }
  if design.body.room is not none {
    sweep = design.measures()
    lines.push(
      "The toy sweeps {sweep.printed_width()} mm wide and {sweep.printed_height()} mm high."
    )
  }

  if design.body.legs is some(legs) {
    stance = design.measures().stance else panic("a toy with legs has a stance")
    lines.push("On {legs} legs, the body bobs by {tenths_text(stance.printed_bob())} mm.")
  }

  if passed_over is some(usual) { lines += passed_over_lines(usual) }

  lines
}

fn passed_over_lines(toy: Design) -> List<Text> {
  var lines: List<Text> = ["Without your limits, it would miss by {miss_text(toy.miss)} mm."]
  verdict = toy.verdict()
  if verdict.stands_too_low and toy.body.legs is some(legs) {
    lines.push("On {legs} legs, that toy would come too near the ground.")
  }

  if verdict.could_jam {
    lines.push("In {toy.body.wood_width()} mm wood, that toy could jam.")
  }

  lines
}

// It goes by the printed digits, so that two reports that give the same miss never disagree.
fn is_poor_fit(miss: F32, size: StrideSize) -> Bool {
  hundredths = miss_text(miss).replace(".", "").to_int() else panic("a winner's miss is finite")
  hundredths > poor_fit_percent * size
}

fn miss_text(miss: F32) -> Text { miss.to_fixed(2) }

fn column(tenths: Int) -> Text { "{tenths_text(tenths).pad_start(5)} mm" }

pub fn fit_sentence(design: Design) -> Text {
  "The foot misses the stride by {miss_text(design.miss)} mm (root mean square)."
}

// The sheet has room for `most_steps` of these, in layout.stet.
pub fn assembly_steps(design: Design) -> List<Text> {
  tilt = design.placement.tilt
  degrees = tenths_text(fit.printed_tilt(tilt).abs())
  way = if tilt.y.atan2(tilt.x) < 0.0 { "clockwise" } else { "counterclockwise" }
  var steps: List<Text> = [
    "Lay the frame level with its axle on the left, and turn it {degrees}° {way}.",
    "Stack the frame, crank, rocker and leg from back to front, each in its own layer.",
    "Trim each dowel flush with the parts it joins. Only the axle may stick out, at the back.",
    "Looking from the pin to the pivot, put the knee on the {design.linkage.knee_side.name}.",
    "Turn the crank {design.turn.name} to walk the stride as you drew it.",
  ]

  if design.body.legs is some(legs) {
    steps.push(
      "Make {legs} of each part, and link the cranks to turn together, {360 / legs}° apart."
    )
  }

  steps
}
