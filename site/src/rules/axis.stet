// An axis is a direction with no front or back, such as a crack's or a comb stroke's. It's kept as
// a vector at twice the angle. Then strokes to and fro add up, and strokes at right angles cancel.
import shading { Vec2, direction }

// Its length says how strongly the direction is preferred.
pub type Axis = Vec2

pub fn along(heading: Vec2) -> Axis { heading.rotate(heading) }

pub fn across(heading: Vec2) -> Axis { along(heading) * -1 }

// One of the two headings that lie along an axis.
pub fn heading_of(axis: Axis) -> Vec2 { direction(axis.y.atan2(axis.x + 1e-6) / 2) }

expect (along(direction(0.4)) - along(direction(0.4) * -1)).length() < 1e-5
expect (heading_of(along(direction(1.2))) - direction(1.2)).length() < 1e-5
expect heading_of(across(direction(1.2))).dot(direction(1.2)).abs() < 1e-5
