// Draws the drilling templates as one full-size SVG sheet, whose unit is the millimeter.
import markup
import ./design { Design }
import ./layout { Bar, Layout, Leg, Spot, sheet_height, sheet_width, wood_radius }
import ./linkage { Linkage, length_text }
import ./report

type Part = frame | crank | rocker | leg
type Joint = axle | pivot | pin | knee | foot

// These spec functions spell out the text that a toymaker drills by, apart from the code that
// writes it. `Layout.new` claims that its spots are as far apart as these labels say.
spec fn drawn_parts(rods: Linkage, spots: Layout) -> [u8] {
  opaque

  drawn_rod("frame", "axle", "pivot", spots.frame, rods.frame)
    + drawn_rod("crank", "axle", "pin", spots.crank, rods.crank)
    + drawn_rod("rocker", "pivot", "knee", spots.rocker, rods.rocker)
    + drawn_leg(rods, spots.leg)
}

spec fn drawn_rod(name: [u8], from: [u8], to: [u8], bar: Bar, length: Int) -> [u8] {
  opaque

  drawn_part(
    name,
    labeled(from, to, length),
    [bar.from, bar.to],
    marked(from, bar.from) + marked(to, bar.to),
  )
}

spec fn drawn_leg(rods: Linkage, spots: Leg) -> [u8] {
  opaque

  label = labeled("pin", "knee", rods.coupler)
    + ", "
    + labeled("pin", "foot", rods.pin_to_foot())
    + ", "
    + labeled("knee", "foot", rods.knee_to_foot())
  marks = marked("pin", spots.pin) + marked("knee", spots.knee) + marked("foot", spots.foot)
  drawn_part("leg", label, [spots.pin, spots.knee, spots.foot], marks)
}

// Where the label goes and how the outline looks don't matter to the drill, so they're the code's.
spec fn drawn_part(name: [u8], label: [u8], spots: [Spot], marks: [u8]) -> [u8] {
  opaque

  `<g class="`.bytes
    + name
    + `" stroke-linejoin="round" stroke-linecap="round">`
    + "\n"
    + `<text x="18" y="`
    + mm(label_y(spots))
    + `">`
    + name
    + ": "
    + label
    + "</text>\n"
    + outline(spots).text()
    + marks
    + "</g>\n"
}

spec fn labeled(from: [u8], to: [u8], tenths: Int) -> [u8] {
  from + " to " + to + " " + mm(tenths) + " mm"
}

// A circle and a cross on the spot, with the joint's name below.
spec fn marked(name: [u8], at: Spot) -> [u8] {
  opaque

  circled(at) + "\n" + crossed(at) + "\n" + named(name, at) + "\n"
}

spec fn circled(at: Spot) -> [u8] {
  opaque

  `<circle cx="`.bytes
    + mm(at.x)
    + `" cy="`
    + mm(at.y)
    + `" r="2" fill="none" stroke="black" stroke-width="0.15"></circle>`
}

spec fn crossed(at: Spot) -> [u8] {
  opaque

  `<path d="M`.bytes
    + mm(at.x)
    + " "
    + mm(at.y)
    + `m-3 0h6m-3 -3v6" fill="none" stroke="black" stroke-width="0.1"></path>`
}

spec fn named(name: [u8], at: Spot) -> [u8] {
  opaque

  `<text x="`.bytes
    + mm(at.x)
    + `" y="`
    + mm(at.y + 53)
    + `" font-size="2.5" text-anchor="middle">`
    + name
    + "</text>"
}

spec fn mm(tenths: Int) -> [u8] { "{tenths / 10}.{tenths % 10}".bytes }

// One unit is a millimeter on paper.
spec fn full_size() -> [u8] {
  opaque

  `<svg xmlns="http://www.w3.org/2000/svg" width="210mm" height="279mm" viewBox="0 0 210 279" font-family="sans-serif" font-size="3.5">`.bytes
    + "\n"
}

pub fn svg(design: Design) -> Text {
  claim result.starts_with(
    full_size() + heading().text() + drawn_parts(design.linkage, Layout(design.linkage))
  )

  // The step for the legs has to fit too, between the widest leg and the sheet's margin.
  line_height = if design.body.legs is none { 5.0 } else { 4.5 }
  var steps = List<Html>()
  for i, step in report.assembly_steps(design) {
    steps.push("<text x='18' y='{251.0 + line_height * F64(i)}'>{step}</text>\n")
  }

  // The sheet has only numbers and fixed words, so `xml()` would have nothing to replace.
  sheet(heading(), parts(design.linkage), "{steps}").into_text()
}

fn sheet(top: Html, drawing: Html, steps: Html) -> Html {
  claim result.text() == full_size() + top.text() + drawing.text() + steps.text() + "</svg>\n"

  (width, height) = (sheet_width / 10, sheet_height / 10)
  prove "{width}" == "210" and "{height}" == "279"
  proof unfold full_size()
  """
    <svg xmlns="http://www.w3.org/2000/svg" width="{width}mm" height="{height}mm" viewBox="0 0 {width} {height}" font-family="sans-serif" font-size="3.5">
    {top}{drawing}{steps}</svg>

    """
}

fn heading() -> Html {
  """
    <text x="18" y="20" font-size="6">Drilling templates</text>
    <text x="18" y="26">Print at 100%. Keep each part printed side up, and join the holes that share a name.</text>
    <path d="M25 30v4m0 -2h100m0 -2v4" fill="none" stroke="black" stroke-width="0.2"></path>
    <text x="128" y="33.2">Check that this is 100 mm long.</text>

    """
}

fn parts(rods: Linkage) -> Html {
  claim result.text() == drawn_parts(rods, Layout(rods))

  spots = Layout(rods)
  frame = rod(:frame, :axle, :pivot, spots.frame, rods.frame)
  crank = rod(:crank, :axle, :pin, spots.crank, rods.crank)
  rocker = rod(:rocker, :pivot, :knee, spots.rocker, rods.rocker)
  "{frame}{crank}{rocker}{leg(rods, spots.leg)}"
}

fn rod(name: Part, from: Joint, to: Joint, bar: Bar, length: Size) -> Html {
  proved require layout.is_on_paper(bar.from) and layout.is_on_paper(bar.to)
  claim result.text() == drawn_rod(name.name, from.name, to.name, bar, length)

  marks: Html = "{drill_mark(from, bar.from)}{drill_mark(to, bar.to)}"
  part(name, spacing(from, to, length), [bar.from, bar.to], marks)
}

fn leg(rods: Linkage, spots: Leg) -> Html {
  proved require every spot in [spots.pin, spots.knee, spots.foot] { layout.is_on_paper(spot) }
  claim result.text() == drawn_leg(rods, spots)

  Leg { pin, knee, foot } = spots
  coupler = spacing(:pin, :knee, rods.coupler)
  from_pin = spacing(:pin, :foot, rods.pin_to_foot())
  from_knee = spacing(:knee, :foot, rods.knee_to_foot())
  marks: Html = "{drill_mark(:pin, pin)}{drill_mark(:knee, knee)}{drill_mark(:foot, foot)}"
  part(:leg, "{coupler}, {from_pin}, {from_knee}", [pin, knee, foot], marks)
}

fn spacing(from: Joint, to: Joint, tenths: Size) -> Html {
  claim result.text() == labeled(from.name, to.name, tenths)

  "{from.name} to {to.name} {length_text(tenths)} mm"
}

fn part(name: Part, label: Html, spots: [Spot], marks: Html) -> Html {
  claim result.text() == drawn_part(name.name, label.text(), spots, marks.text())

  proof unfold drawn_part(name.name, label.text(), spots, marks.text())
  """
    <g class="{name.name}" stroke-linejoin="round" stroke-linecap="round">
    <text x="18" y="{length_text(label_y(spots))}">{name.name}: {label}</text>
    {outline(spots)}{marks}</g>

    """
}

fn label_y(spots: [Spot]) -> Size {
  top = spots.map(spot => spot.y).min() else panic("a part has holes")
  top - wood_radius - 20
}

// What a white stroke as wide as the wood leaves showing of a slightly wider gray one.
fn outline(spots: [Spot]) -> Html {
  around = spots + spots[..1]
  corners = around.map(spot => "{length_text(spot.x)},{length_text(spot.y)}").join(" ")
  """
    <polyline points="{corners}" fill="white" stroke="gray" stroke-width="{length_text(2 * wood_radius + 6)}"></polyline>
    <polyline points="{corners}" fill="white" stroke="white" stroke-width="{length_text(2 * wood_radius)}"></polyline>

    """
}

fn drill_mark(joint: Joint, at: Spot) -> Html {
  proved require layout.is_on_paper(at)
  claim result.text() == marked(joint.name, at)

  "{circle(at)}\n{cross(at)}\n{caption(joint, at)}\n"
}

fn circle(at: Spot) -> Html {
  proved require layout.is_on_paper(at)
  claim result.text() == circled(at)

  """
    <circle cx="{length_text(at.x)}" cy="{length_text(at.y)}" r="2" fill="none" stroke="black" stroke-width="0.15"></circle>
    """
}

fn cross(at: Spot) -> Html {
  proved require layout.is_on_paper(at)
  claim result.text() == crossed(at)

  """
    <path d="M{length_text(at.x)} {length_text(at.y)}m-3 0h6m-3 -3v6" fill="none" stroke="black" stroke-width="0.1"></path>
    """
}

fn caption(joint: Joint, at: Spot) -> Html {
  proved require layout.is_on_paper(at)
  claim result.text() == named(joint.name, at)

  """
    <text x="{length_text(at.x)}" y="{length_text(at.y + 53)}" font-size="2.5" text-anchor="middle">{joint.name}</text>
    """
}
