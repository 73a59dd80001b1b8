import random
import ./body { Body }
import ./samples { any_linkage, arch, upright_walker }
import ./scraping { attribute, between, to_number }

test "the picture has the stride and the foot's path, right way up and in view" {
  target = stride.from_doodle(arch, 60)
  picture = svg(upright_walker, target)
  view = between(picture, "viewBox=\"", "\"").words().map(word => to_number(word))
  loops = [("stride", copy target.marks[..]), ("foot", upright_walker.foot_path())]
  for (name, points) in loops {
    drawn = between(picture, "class=\"{name}\" points=\"", "\"").words().list()
    expect drawn.size == points.size + 1 and drawn.first() == drawn.last()
    for i, point in points {
      [x, y] = drawn[i].split(',').map(part => to_number(part)) else panic("a point is x,y")
      expect x.is_near(F64(point.x), 0.006) and y.is_near(-F64(point.y), 0.006)
      expect view[0] < x < view[0] + view[2] and view[1] < y < view[1] + view[3]
    }
  }
}

test "each part is as wide as the wood, in view and above the words" (seed: u32, wood: Wood?) {
  var rng = random.new(seed)
  design = Design { ..upright_walker, linkage: any_linkage(edit rng), body: Body { wood } }
  picture = svg(design, stride.from_doodle(arch, 60))
  view = between(picture, "viewBox=\"", "\"").words().map(word => to_number(word))
  caption = picture.lines().first_where(line => line.contains("dashed")) else panic("no caption")
  words_top = to_number(between(caption, "y='", "'")) - 3.5

  parts = picture.lines().filter(line => line.contains("opacity"))
  expect parts.size == 4
  radius = F64(wood else 14) / 2.0
  for part in parts {
    expect attribute(part, "stroke-width") == 2.0 * radius
    for corner in between(part, "points=\"", "\"").words() {
      [x, y] = corner.split(',').map(word => to_number(word)) else panic("a point is x,y")
      expect view[0] + radius < x < view[0] + view[2] - radius
      expect view[1] + radius < y < words_top - radius
    }
  }
}
