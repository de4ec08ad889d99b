// A place on the floor that needn't be a whole number of centimeters, for dragging and drawing.
import vectors { Vec2 }
import ./kit { Spot }

pub type Point = Vec2<F64>

pub fn at(spot: Spot) -> Point { Point { x: F64(spot.x), y: F64(spot.y) } }

// The two coordinates, as an SVG path or transform takes them.
pub fn svg(place: Point) -> Text { "{place.x.to_fixed(1)} {place.y.to_fixed(1)}" }

// The angle in degrees that turns something that points up the screen to this direction.
pub fn heading(direction: Point) -> F64 { direction.x.atan2(-direction.y).to_degrees() }
