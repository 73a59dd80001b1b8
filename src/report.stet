// What the command prints about the design that it found.
import ./design { Design }
import ./linkage { length_text }
import ./motion { angle_count }
import ./plot { Loop }
import ./stride { Stride }

pub fn text(design: Design, stride: Stride, tried: Int) -> Text {
  // The plots are of the stride and of this design's foot.
  claim before plot.side_by_side(left, right) {
    identical(left.points, stride.marks[..]) and design.is_foot_path(right.points)
  }

  claim any plot.side_by_side returned picture { result.starts_with(picture) }

  path = design.foot_path()
  picture = plot.side_by_side(
    Loop { title: "Your stride", points: stride.marks },
    Loop { title: "The foot's path", points: path },
  )

  rods = design.linkage
  """
    {picture}
    Tried {tried.with_commas()} linkages at {angle_count} crank angles each.
    {fit_sentence(design)}

      frame   axle to pivot  {column(rods.frame)}
      crank   axle to pin    {column(rods.crank)}
      rocker  pivot to knee  {column(rods.rocker)}
      leg     pin to knee    {column(rods.coupler)}
              pin to foot    {column(rods.pin_to_foot())}
              knee to foot   {column(rods.knee_to_foot())}

    {assembly_steps(design).join("\n")}

    """
}

fn column(tenths: Int) -> Text { "{length_text(tenths).pad_start(5)} mm" }

pub fn fit_sentence(design: Design) -> Text {
  "The foot misses the stride by {design.miss.to_fixed(2)} mm (root mean square)."
}

pub fn assembly_steps(design: Design) -> List<Text> {
  tilt = design.tilt_degrees()
  way = if tilt < 0.0 { "clockwise" } else { "counterclockwise" }
  [
    "Lay the frame level with its axle on the left, and turn it {tilt.abs().to_fixed(1)}° {way}.",
    "Stack the frame, crank, rocker and leg from back to front, each in its own layer.",
    "Looking from the pin to the pivot, put the knee on the {design.linkage.knee_side.name}.",
    "Turn the crank {design.turn.name} to walk the stride as you drew it.",
  ]
}
