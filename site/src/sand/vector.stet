// A place on the tray or a step across it, measured in cells, with y pointing down.
import json { Json }
import math { pi, tau }

pub data Vector { x: F64 = 0.0, y: F64 = 0.0 }
pub Vector is Json
pub Vector is vector

pub fn Vector.polar(angle: F64, length: F64) -> Vector {
  Vector { x: angle.cos() * length, y: angle.sin() * length }
}

pub fn Vector.length(self) -> F64 { (@x * @x + @y * @y).sqrt() }
pub fn Vector.angle(self) -> F64 { @y.atan2(@x) }
pub fn Vector.distance_to(self, other: Vector) -> F64 { (other - self).length() }

// The shortest turn from one heading to another, from -π to π.
pub fn turn_between(from: F64, to: F64) -> F64 { (to - from + pi).floor_mod(tau) - pi }

expect turn_between(0.1, tau - 0.1).is_near(-0.2, 1e-9)
