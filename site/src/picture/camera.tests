import random

fn is_in_view(camera: Camera, size: Point, corner: Square) -> Bool {
  Point { x, y } = camera.to_pixels(corner_of(corner))
  0.0 < x < size.x and 0.0 < y < size.y
}

test "the whole lot and the whole ship are in view, wherever it flies" (ship: Ship, seed: Int) {
  var rng = random.new(seed)
  (width, height) = (rng.between(7, 12), rng.between(5, 9))
  ground = Ground { width, height, lampposts: [], exit: Square(0, height - 1) }
  size = Point(F64(rng.between(200, 2000)), F64(rng.between(200, 2000)))
  spot = ship.nearest_spot(Square(rng.between(-8, 14), rng.between(-6, 11)), ground)
  camera = Camera.with_ship(ground, size, ship, corner_of(spot))
  far_corner = Square(spot.x + ship.width, spot.y + ship.height)
  for corner in [Square(0, 0), Square(width, height), spot, far_corner] {
    expect is_in_view(camera, size, corner)
  }
}

test "the view stays still while the ship is inside the fence" {
  ground = Ground { width: 7, height: 5, lampposts: [], exit: Square(3, 4) }
  size = each(Point(944.0, 704.0), Point(390.0, 430.0))
  spot = corner_of(Square(each(0..3), each(0..3)))
  expect Camera.with_ship(ground, size, :nibbler, spot) == Camera(ground, size)
}
