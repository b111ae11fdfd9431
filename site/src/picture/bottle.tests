const steps = 200

fn lengthwise(around: F64) -> List<Point> {
  List.filled_by(steps, at => klein_bottle(F64(at) / F64(steps), around))
}

test "the bottle has no crease, even where its end meets its start" {
  around = F64(each(0..8)) / 8.0
  points = lengthwise(around) + lengthwise(-around)[..2]
  for at in 2..points.size {
    (one, next) = (points[at - 1].minus(points[at - 2]), points[at].minus(points[at - 1]))
    expect one.dot(next) / one.length() / next.length() > 0.98
  }
}

test "the side changes just where the neck and the body touch" {
  lines = List.filled_by(90, at => lengthwise(F64(at) / 90.0))
  body = lines.flat_map(points => copy points[1..steps / 4])
  neck_line = lines[each(0, 22, 45, 67)][steps / 2 + 1..steps * 3 / 4]
  entry = neck_line.find_where(point => side_of_neck(point) < 0.0) else panic("it goes in")
  expect neck_line[..entry].all(point => side_of_neck(point) > 0.0)
  expect neck_line[entry..].all(point => side_of_neck(point) < 0.0)
  nearest = body.min_by(point => point.minus(neck_line[entry]).length()) else panic("a body")
  expect nearest.minus(neck_line[entry]).length() < 0.25 and side_of_neck(nearest).abs() < 0.4
}
