// Moving the die by clicking a square, or by dragging across the board.
import ./picture/camera { Camera, Pixel, Vector, center_of }
import ./picture/solid { die_size }
import ./rules/maze { Square }
import ./session

// A position in the window, which stays put when the board doesn't.
data Spot { x: F64, y: F64 }

// `offset` leads from the floor under the pointer to the floor that it steers by, since the top of
// the die is drawn partly over the square behind it.
data Drag { pointer_id: Int, offset: Vector, last_spot: Spot }

var drag: Drag? = none

fn spot_of(event: PointerEvent) -> Spot { Spot { x: event.client_x, y: event.client_y } }

// Where a spot falls on the canvas, as that's laid out at the time of `event`.
fn pixel_of(spot: Spot, event: PointerEvent, camera: Camera) -> Pixel {
  (left, top) = (event.client_x - event.x, event.client_y - event.y)
  scale = camera.size.x / event.width
  Pixel { x: (spot.x - left) * scale, y: (spot.y - top) * scale }
}

fn Drag.square_at(self, spot: Spot, event: PointerEvent, camera: Camera) -> Square {
  camera.point_at(pixel_of(spot, event, camera), 0.0).plus(@offset).square()
}

pub fn press(event: PointerEvent, camera: Camera) {
  if event.button != 0 { return }
  pixel = pixel_of(spot_of(event), event, camera)
  here = center_of(session.active_route.end().square)
  (floor, on_top) = (camera.point_at(pixel, 0.0), camera.point_at(pixel, die_size))
  is_on_die = max((on_top.x - here.x).abs(), (on_top.y - here.y).abs()) <= die_size / 2.0
  offset = if is_on_die { here.plus(floor.times(-1.0)) } else { Vector {} }
  @drag = Drag { pointer_id: event.id, offset, last_spot: spot_of(event) }
  session.head_for(floor.plus(offset).square())
}

// A move can resize the board, by adding a row to the rack. So both ends of the pointer's step are
// read on the board as it is now, and only its own travel takes it into another square.
pub fn follow(event: PointerEvent, camera: Camera) {
  held = @drag else return
  if event.id != held.pointer_id { return }
  @drag = Drag { ..held, last_spot: spot_of(event) }
  square = held.square_at(spot_of(event), event, camera)
  if square != held.square_at(held.last_spot, event, camera) { session.head_for(square) }
}

pub fn release() { @drag = none }
