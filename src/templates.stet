// Draws the drilling templates as one full-size SVG sheet, whose unit is the millimeter.
import markup
import ./design { Design }
import ./layout { Bar, Layout, Spot, sheet_height, sheet_width, wood_radius }
import ./linkage { length_text }
import ./report

data Hole { name: Str, at: Spot }

pub fn svg(design: Design) -> Text {
  rods = design.linkage
  Layout { frame, crank, rocker, leg } = Layout(rods)
  leg_spacings = "pin to knee {length_text(rods.coupler)} mm, "
    + "pin to foot {length_text(rods.pin_to_foot())} mm, "
    + "knee to foot {length_text(rods.knee_to_foot())} mm"
  leg_holes = [
    Hole { name: "pin", at: leg.pin },
    Hole { name: "knee", at: leg.knee },
    Hole { name: "foot", at: leg.foot },
  ]
  parts = [
    rod("frame", rods.frame, frame, "axle", "pivot"),
    rod("crank", rods.crank, crank, "axle", "pin"),
    rod("rocker", rods.rocker, rocker, "pivot", "knee"),
    part("leg", leg_spacings, leg_holes),
  ]

  var steps = List<Html>()
  for i, step in report.assembly_steps(design) {
    steps.push("<text x='18' y='{251 + 5 * i}'>{step}</text>\n")
  }

  (width, height) = (sheet_width / 10, sheet_height / 10)
  sheet: Html = """
    <svg xmlns="http://www.w3.org/2000/svg" width="{width}mm" height="{height}mm" viewBox="0 0 {width} {height}" font-family="sans-serif" font-size="3.5">
    <text x="18" y="20" font-size="6">Drilling templates</text>
    <text x="18" y="26">Print at 100%. Keep each part printed side up, and join the holes that share a name.</text>
    <path d="M25 30v4m0 -2h100m0 -2v4" fill="none" stroke="black" stroke-width="0.2"></path>
    <text x="128" y="33.2">Check that this is 100 mm long.</text>
    {parts}{steps}</svg>

    """
  sheet.xml()
}

fn rod(name: Str, length: Int, bar: Bar, first_hole: Str, second_hole: Str) -> Html {
  holes = [Hole { name: first_hole, at: bar.from }, Hole { name: second_hole, at: bar.to }]
  part(name, "{first_hole} to {second_hole} {length_text(length)} mm", holes)
}

// The outline is what a white stroke as wide as the wood leaves showing of a slightly wider gray
// one.
fn part(name: Str, spacings: Str, holes: [Hole]) -> Html {
  around = holes + holes[..1]
  corners = around.map(hole => "{length_text(hole.at.x)},{length_text(hole.at.y)}").join(" ")
  top = holes.map(hole => hole.at.y).min() else panic("a part has holes")
  marks = holes.map(hole => drill_mark(hole))
  """
    <g class="{name}" stroke-linejoin="round" stroke-linecap="round">
    <text x="18" y="{length_text(top - wood_radius - 20)}">{name}: {spacings}</text>
    <polyline points="{corners}" fill="white" stroke="gray" stroke-width="{length_text(2 * wood_radius + 6)}"></polyline>
    <polyline points="{corners}" fill="white" stroke="white" stroke-width="{length_text(2 * wood_radius)}"></polyline>
    {marks}</g>

    """
}

fn drill_mark(hole: Hole) -> Html {
  (x, y) = (length_text(hole.at.x), length_text(hole.at.y))
  """
    <circle cx="{x}" cy="{y}" r="2" fill="none" stroke="black" stroke-width="0.15"></circle>
    <path d="M{x} {y}m-3 0h6m-3 -3v6" fill="none" stroke="black" stroke-width="0.1"></path>
    <text x="{x}" y="{length_text(hole.at.y + 53)}" font-size="2.5" text-anchor="middle">{hole.name}</text>

    """
}
