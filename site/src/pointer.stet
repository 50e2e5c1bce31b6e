// Moving the die by clicking a square, or by dragging across the board.
import ./picture/camera { Camera, Pixel, Vector, center_of }
import ./picture/solid { die_size }
import ./rules/maze { Square }
import ./session

// `offset` leads from the floor under the pointer to the floor that it steers by, since the top of
// the die is drawn partly over the square behind it.
data Drag { pointer_id: Int, offset: Vector, last_square: Square }

var drag: Drag? = none

fn pixel_of(event: PointerEvent, camera: Camera) -> Pixel {
  scale = camera.size.x / event.width
  Pixel { x: event.x * scale, y: event.y * scale }
}

pub fn press(event: PointerEvent, camera: Camera) {
  if event.button != 0 { return }
  pixel = pixel_of(event, camera)
  here = center_of(session.active_route.end().square)
  (floor, on_top) = (camera.point_at(pixel, 0.0), camera.point_at(pixel, die_size))
  is_on_die = max((on_top.x - here.x).abs(), (on_top.y - here.y).abs()) <= die_size / 2.0
  offset = if is_on_die { here.plus(floor.times(-1.0)) } else { Vector {} }
  square = floor.plus(offset).square()
  @drag = Drag { pointer_id: event.id, offset, last_square: square }
  session.head_for(square)
}

pub fn follow(event: PointerEvent, camera: Camera) {
  held = @drag else return
  square = camera.point_at(pixel_of(event, camera), 0.0).plus(held.offset).square()
  if event.id != held.pointer_id or square == held.last_square { return }
  @drag = Drag { ..held, last_square: square }
  session.head_for(square)
}

pub fn release() { @drag = none }
