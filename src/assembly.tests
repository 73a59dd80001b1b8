import ./samples { arch, upright_walker }
import ./scraping { between, to_number }

test "the picture has the stride and the foot's path, right way up and in view" {
  target = stride.from_doodle(arch, 60)
  picture = svg(upright_walker, target)
  view = between(picture, "viewBox=\"", "\"").words().map(word => to_number(word))
  loops = [("stride", copy target.marks[..]), ("foot", upright_walker.foot_path())]
  for (name, points) in loops {
    drawn = between(picture, "class=\"{name}\" points=\"", "\"").words().list()
    expect drawn.size == points.size + 1 and drawn.first() == drawn.last()
    for i, point in points {
      [x, y] = drawn[i].split(',').map(part => to_number(part)) else panic("a point is x,y")
      expect x.is_near(F64(point.x), 0.006) and y.is_near(-F64(point.y), 0.006)
      expect view[0] < x < view[0] + view[2] and view[1] < y < view[1] + view[3]
    }
  }
}
