// Starts a marble anywhere, even where a hand couldn't drop it, such as inside a rim. It's poured
// past no wires, so that none can stop it short of that point.
pub fn launch(edit body: Body, at: Vec2, velocity: Vec2) { body.pour(at, velocity, []) }
