// How fast rain moves. Every speed is in meters a minute.
import vectors { Vec2 }

// Toward the east (x) and the north (y).
pub type Velocity = Vec2<F64>

pub fn minutes_in(time: Duration) -> F64 { time.float_seconds() / 60.0 }

// Returns the meters that rain covers in this time.
pub fn distance(velocity: Velocity, time: Duration) -> F64 { velocity.length() * minutes_in(time) }
