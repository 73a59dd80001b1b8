// Draws the drilling templates as one full-size SVG sheet, whose unit is the millimeter.
import markup
import ./body { Body }
import ./decimals { short_tenths_text, tenths_text }
import ./design { Design }
import ./layout {
  Bar, Heading, Layout, Leg, Lettering, Spot, label_y, lettering, sheet_height, sheet_width,
}
import ./linkage { Linkage }
import ./report
import ./wood { Wood, wood_radius }

type Part = frame | crank | rocker | leg
type Joint = axle | pivot | pin | knee | foot
type Color = gray | white

// These spec functions spell out the text that a toymaker drills by, apart from the code that
// writes it. `Layout.new` claims that its spots are as far apart as these labels say.
spec fn drawn_parts(rods: Linkage, spots: Layout, wood: Wood) -> [u8] {
  opaque

  drawn_rod("frame", "axle", "pivot", spots.frame, rods.frame, wood)
    + drawn_rod("crank", "axle", "pin", spots.crank, rods.crank, wood)
    + drawn_rod("rocker", "pivot", "knee", spots.rocker, rods.rocker, wood)
    + drawn_leg(rods, spots.leg, wood)
}

spec fn drawn_rod(name: [u8], from: [u8], to: [u8], bar: Bar, length: Int, wood: Wood) -> [u8] {
  opaque

  drawn_part(
    name,
    labeled(from, to, length),
    [bar.from, bar.to],
    marked(from, bar.from, wood) + marked(to, bar.to, wood),
    wood,
  )
}

spec fn drawn_leg(rods: Linkage, spots: Leg, wood: Wood) -> [u8] {
  opaque

  label = labeled("pin", "knee", rods.coupler)
    + ", "
    + labeled("pin", "foot", rods.pin_to_foot())
    + ", "
    + labeled("knee", "foot", rods.knee_to_foot())
  marks = marked("pin", spots.pin, wood)
    + marked("knee", spots.knee, wood)
    + marked("foot", spots.foot, wood)
  drawn_part("leg", label, [spots.pin, spots.knee, spots.foot], marks, wood)
}

// Where the label goes doesn't matter to the drill or the saw, so that's the code's.
spec fn drawn_part(name: [u8], label: [u8], spots: [Spot], marks: [u8], wood: Wood) -> [u8] {
  opaque

  `<g class="`.bytes
    + name
    + `" stroke-linejoin="round" stroke-linecap="round">`
    + "\n"
    + titled(name, label, label_y(spots, wood))
    + outlined(spots, wood)
    + marks
    + "</g>\n"
}

spec fn titled(name: [u8], label: [u8], y: Int) -> [u8] {
  opaque

  `<text x="18" y="`.bytes + mm(y) + `">` + name + ": " + label + "</text>\n"
}

spec fn outlined(spots: [Spot], wood: Wood) -> [u8] {
  opaque

  stroked(spots, "gray", 10 * wood + 6) + stroked(spots, "white", 10 * wood)
}

spec fn stroked(spots: [Spot], color: [u8], width: Int) -> [u8] {
  opaque

  `<polyline points="`.bytes
    + corners(spots)
    + `" fill="white" stroke="`
    + color
    + `" stroke-width="`
    + mm(width)
    + `"></polyline>`
    + "\n"
}

spec fn labeled(from: [u8], to: [u8], tenths: Int) -> [u8] {
  from + " to " + to + " " + mm(tenths) + " mm"
}

// A circle and a cross on the spot, with the joint's name below.
spec fn marked(name: [u8], at: Spot, wood: Wood) -> [u8] {
  opaque

  circled(at) + "\n" + crossed(at) + "\n" + named(name, at, wood) + "\n"
}

spec fn circled(at: Spot) -> [u8] {
  opaque

  `<circle cx="`.bytes
    + mm(at.x)
    + `" cy="`
    + mm(at.y)
    + `" r="2" fill="none" stroke="black" stroke-width="0.15"></circle>`
}

spec fn crossed(at: Spot) -> [u8] {
  opaque

  `<path d="M`.bytes
    + mm(at.x)
    + " "
    + mm(at.y)
    + `m-3 0h6m-3 -3v6" fill="none" stroke="black" stroke-width="0.1"></path>`
}

spec fn named(name: [u8], at: Spot, wood: Wood) -> [u8] {
  opaque

  `<text x="`.bytes
    + mm(at.x)
    + `" y="`
    + mm(at.y + lettering(wood).drop)
    + `" font-size="`
    + mm(lettering(wood).size)
    + `" text-anchor="middle">`
    + name
    + "</text>"
}

spec fn mm(tenths: Int) -> [u8] { "{tenths / 10}.{tenths % 10}".bytes }

// One unit is a millimeter on paper.
spec fn full_size() -> [u8] {
  opaque

  `<svg xmlns="http://www.w3.org/2000/svg" width="210mm" height="279mm" viewBox="0 0 210 279" font-family="sans-serif" font-size="3.5">`.bytes
    + "\n"
}

pub fn svg(design: Design) -> Text {
  spec width = design.body.wood else 14
  claim result.starts_with(
    full_size()
      + heading(design.body).text()
      + drawn_parts(design.linkage, Layout(design.linkage, width), width)
  )

  var steps = List<Html>()
  for i, step in report.assembly_steps(design) {
    (x, y) = coordinates(layout.step_at(i))
    steps.push("<text x='{x}' y='{y}'>{step}</text>\n")
  }

  // The sheet has only numbers and fixed words, so `xml()` would have nothing to replace.
  sheet(heading(design.body), parts(design.linkage, design.body.wood_width()), "{steps}")
    .into_text()
}

const font_size = tenths_text(layout.letter_size)

fn sheet(top: Html, drawing: Html, steps: Html) -> Html {
  claim result.text() == full_size() + top.text() + drawing.text() + steps.text() + "</svg>\n"

  (width, height) = (sheet_width / 10, sheet_height / 10)
  prove "{width}" == "210" and "{height}" == "279"
  proof unfold full_size()
  """
    <svg xmlns="http://www.w3.org/2000/svg" width="{width}mm" height="{height}mm" viewBox="0 0 {width} {height}" font-family="sans-serif" font-size="{font_size}">
    {top}{drawing}{steps}</svg>

    """
}

fn heading(body: Body) -> Html {
  for_wood = if body.wood is some(width) { " for {width} mm wood" } else { "" }
  spots = Heading(body.wood_width())
  (title_x, title_y) = coordinates(spots.title)
  (advice_x, advice_y) = coordinates(spots.advice)
  (ruler_x, ruler_y) = coordinates(spots.ruler)
  (check_x, check_y) = coordinates(spots.ruler_label)
  """
    <text x="{title_x}" y="{title_y}" font-size="6">Drilling templates{for_wood}</text>
    <text x="{advice_x}" y="{advice_y}">Print at 100%. Keep each part printed side up, and join the holes that share a name.</text>
    <path d="M{ruler_x} {ruler_y}v4m0 -2h100m0 -2v4" fill="none" stroke="black" stroke-width="0.2"></path>
    <text x="{check_x}" y="{check_y}">Check that this is 100 mm long.</text>

    """
}

fn coordinates(spot: Spot) -> (Text, Text) {
  (short_tenths_text(spot.x), short_tenths_text(spot.y))
}

fn parts(rods: Linkage, wood: Wood) -> Html {
  claim result.text() == drawn_parts(rods, Layout(rods, wood), wood)

  spots = Layout(rods, wood)
  frame = rod(:frame, :axle, :pivot, spots.frame, rods.frame, wood)
  crank = rod(:crank, :axle, :pin, spots.crank, rods.crank, wood)
  rocker = rod(:rocker, :pivot, :knee, spots.rocker, rods.rocker, wood)
  "{frame}{crank}{rocker}{leg(rods, spots.leg, wood)}"
}

fn rod(name: Part, from: Joint, to: Joint, bar: Bar, length: Size, wood: Wood) -> Html {
  proved require layout.is_on_paper(bar.from, wood) and layout.is_on_paper(bar.to, wood)
  claim result.text() == drawn_rod(name.name, from.name, to.name, bar, length, wood)

  marks: Html = "{drill_mark(from, bar.from, wood)}{drill_mark(to, bar.to, wood)}"
  part(name, spacing(from, to, length), [bar.from, bar.to], marks, wood)
}

fn leg(rods: Linkage, spots: Leg, wood: Wood) -> Html {
  proved require every spot in [spots.pin, spots.knee, spots.foot] {
    layout.is_on_paper(spot, wood)
  }

  claim result.text() == drawn_leg(rods, spots, wood)

  Leg { pin, knee, foot } = spots
  coupler = spacing(:pin, :knee, rods.coupler)
  from_pin = spacing(:pin, :foot, rods.pin_to_foot())
  from_knee = spacing(:knee, :foot, rods.knee_to_foot())
  marks: Html =
    "{drill_mark(:pin, pin, wood)}{drill_mark(:knee, knee, wood)}{drill_mark(:foot, foot, wood)}"
  part(:leg, "{coupler}, {from_pin}, {from_knee}", [pin, knee, foot], marks, wood)
}

fn spacing(from: Joint, to: Joint, tenths: Size) -> Html {
  claim result.text() == labeled(from.name, to.name, tenths)

  "{from.name} to {to.name} {tenths_text(tenths)} mm"
}

fn part(name: Part, label: Html, spots: [Spot], marks: Html, wood: Wood) -> Html {
  claim result.text() == drawn_part(name.name, label.text(), spots, marks.text(), wood)

  proof unfold drawn_part(name.name, label.text(), spots, marks.text(), wood)
  """
    <g class="{name.name}" stroke-linejoin="round" stroke-linecap="round">
    {title(name, label, label_y(spots, wood))}{outline(spots, wood)}{marks}</g>

    """
}

fn title(name: Part, label: Html, y: Size) -> Html {
  claim result.text() == titled(name.name, label.text(), y)

  """
    <text x="{short_tenths_text(layout.words_left)}" y="{tenths_text(y)}">{name.name}: {label}</text>

    """
}

// What a white stroke as wide as the wood leaves showing of a slightly wider gray one.
fn outline(spots: [Spot], wood: Wood) -> Html {
  claim result.text() == outlined(spots, wood)

  width = 2 * wood_radius(wood)
  "{stroke(spots, :gray, width + 6)}{stroke(spots, :white, width)}"
}

fn stroke(spots: [Spot], color: Color, width: Size) -> Html {
  claim result.text() == stroked(spots, color.name, width)

  """
    <polyline points="{corners(spots)}" fill="white" stroke="{color.name}" stroke-width="{tenths_text(width)}"></polyline>

    """
}

fn corners(spots: [Spot]) -> Text {
  around = spots + spots[..1]
  around.map(spot => "{tenths_text(spot.x)},{tenths_text(spot.y)}").join(" ")
}

fn drill_mark(joint: Joint, at: Spot, wood: Wood) -> Html {
  proved require layout.is_on_paper(at, wood)
  claim result.text() == marked(joint.name, at, wood)

  "{circle(at)}\n{cross(at)}\n{caption(joint, at, wood)}\n"
}

fn circle(at: Spot) -> Html {
  proved require at.x >= 0 and at.y >= 0
  claim result.text() == circled(at)

  """
    <circle cx="{tenths_text(at.x)}" cy="{tenths_text(at.y)}" r="2" fill="none" stroke="black" stroke-width="0.15"></circle>
    """
}

fn cross(at: Spot) -> Html {
  proved require at.x >= 0 and at.y >= 0
  claim result.text() == crossed(at)

  """
    <path d="M{tenths_text(at.x)} {tenths_text(at.y)}m-3 0h6m-3 -3v6" fill="none" stroke="black" stroke-width="0.1"></path>
    """
}

fn caption(joint: Joint, at: Spot, wood: Wood) -> Html {
  proved require layout.is_on_paper(at, wood)
  claim result.text() == named(joint.name, at, wood)

  Lettering { size, drop } = lettering(wood)
  """
    <text x="{tenths_text(at.x)}" y="{tenths_text(at.y + drop)}" font-size="{tenths_text(size)}" text-anchor="middle">{joint.name}</text>
    """
}
