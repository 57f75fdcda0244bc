import ../physics
import ../sheet
import ../throw { Throw }

fn is_in_view(point: Vector) -> Bool {
  pixel = over_table.project(point)
  0.0 < pixel.x < F64(width) and 0.0 < pixel.y < F64(height)
}

test "the whole sheet is in view, and so is the die wherever it's held" {
  x = each(sheet.paper_left, sheet.paper_right)
  expect is_in_view(on_paper(Spot { x, y: each(sheet.paper_near, sheet.paper_far) }))
  expect physics.in_hand(Throw { place: each(-50, 50), aim: 45 }).corners().all(is_in_view)
}

test "a pixel leads back to the point that's drawn there" {
  point = vec3(each(-5.0, 0.5), each(-1.0, 9.0), each(0.0, 1.8))
  expect (over_table.point_at(over_table.project(point), point.z) - point).length() < 1e-9
}
