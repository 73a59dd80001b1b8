// Draws the assembled toy as an SVG picture, with its foot's path laid over the stride.
import markup
import ./bounds { Bounds }
import ./decimals { tenths_text }
import ./design { Design }
import ./report
import ./stride { Point, Stride }
import ./wood { Wood, wood_radius }

// These are in millimeters, like the rest of the picture.
const margin = 15.0
const caption_width = 150.0
const line_height = 6.0

// Stands in for the picture while the templates are replaced.
pub const placeholder = """
  <svg xmlns="http://www.w3.org/2000/svg" viewBox="0 0 150 12" font-family="sans-serif" font-size="3.5">
  <text x="5" y="7">There's no picture, since the last run didn't finish. Run it again.</text>
  </svg>

  """

pub fn svg(design: Design, stride: Stride) -> Text {
  claim before red_line(path) { design.is_foot_path(path) }
  claim red_line called

  pose = design.pose(0.25)
  foot_path = design.foot_path()
  pin_path = design.full_turn().map(each_pose => each_pose.pin)
  bounds = Bounds(foot_path + pin_path + stride.marks + [pose.pivot, pose.knee])

  wood = design.body.wood_width()
  parts = [
    part([pose.axle, pose.pivot], "#c9c4ba", wood),
    part([pose.axle, pose.pin], "#dd9f6b", wood),
    part([pose.pivot, pose.knee], "#cfae7c", wood),
    part([pose.pin, pose.knee, pose.foot], "#ecd5a8", wood),
  ]
  joints = [
    joint("axle", pose.axle),
    joint("pin", pose.pin),
    joint("pivot", pose.pivot),
    joint("knee", pose.knee),
    joint("foot", pose.foot),
  ]

  lines = ["Your stride is dashed blue, and the foot's path is red.", report.fit_sentence(design)]
    + report.assembly_steps(design)
  (left, top) = (bounds.low.x - margin, -bounds.high.y - margin)
  drawing_height = bounds.size().y + 2.0 * margin
  var caption = List<Html>()
  for i, line in lines {
    y = top + drawing_height + line_height * F32(i)
    caption.push("<text x='{number(bounds.low.x)}' y='{number(y)}'>{line}</text>\n")
  }

  width = number(max(bounds.size().x, caption_width) + 2.0 * margin)
  height = number(drawing_height + line_height * F32(lines.size))
  picture: Html = """
    <svg xmlns="http://www.w3.org/2000/svg" viewBox="{number(left)} {number(top)} {width} {height}" font-family="sans-serif" font-size="3.5" stroke-linejoin="round" stroke-linecap="round">
    <rect x="{number(left)}" y="{number(top)}" width="{width}" height="{height}" fill="white"></rect>
    {parts}
    <polyline points="{closed_loop(pin_path)}" fill="none" stroke="gray" stroke-width="0.2"></polyline>
    <polyline class="stride" points="{closed_loop(stride.marks)}" fill="none" stroke="#2266cc" stroke-width="0.5" stroke-dasharray="1.5 1.5"></polyline>
    {red_line(foot_path)}
    {joints}{caption}</svg>

    """
  picture.xml()
}

fn number(value: F32) -> Text { value.to_fixed(2) }

// SVG's y runs downward.
fn closed_loop(points: [Point]) -> Text {
  around = points + points[..1]
  around.map(point => "{number(point.x)},{number(-point.y)}").join(" ")
}

fn red_line(path: [Point]) -> Html {
  """
    <polyline class="foot" points="{closed_loop(path)}" fill="none" stroke="#cc3322" stroke-width="0.5"></polyline>
    """
}

fn part(holes: [Point], color: Str, wood: Wood) -> Html {
  """
    <polyline points="{closed_loop(holes)}" fill="{color}" stroke="{color}" stroke-width="{tenths_text(2 * wood_radius(wood))}" opacity="0.7"></polyline>

    """
}

fn joint(name: Str, at: Point) -> Html {
  """
    <circle cx="{number(at.x)}" cy="{number(-at.y)}" r="1.5" fill="#40342a"></circle>
    <text x="{number(at.x)}" y="{number(-at.y - 2.5)}" text-anchor="middle">{name}</text>

    """
}
