import math { pi }

test "a square is found where it's drawn, and the whole board is on the canvas" {
  maze = Maze { columns: each(4, 7), rows: each(4, 6) }
  camera = Camera.framing(maze)
  for square in maze.squares() {
    pixel = camera.pixel(center_of(square))
    expect camera.point_at(pixel, 0.0).square() == square
    expect camera.point_at(camera.pixel(Vector { ..center_of(square), z: 2.0 }), 2.0).square()
      == square
    expect 0.0 < pixel.x < camera.size.x and 0.0 < pixel.y < camera.size.y
  }
}

test "a quarter turn about the vertical takes east to north" {
  turned = Vector { x: 1.0 }.turned(Vector { z: 1.0 }, pi / 2.0)
  expect turned.x.abs() < 0.001 and (turned.y - 1.0).abs() < 0.001
}
