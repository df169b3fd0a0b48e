// Positions are in millimeters and velocities in millimeters a tick. x points upstream, and y up.

pub data Vector { x: Int = 0, y: Int = 0 }

pub fn Vector.plus(self, other: Vector) -> Vector {
  claim result.x == @x + other.x and result.y == @y + other.y

  Vector { x: @x + other.x, y: @y + other.y }
}

pub fn Vector.minus(self, other: Vector) -> Vector {
  claim result.x == @x - other.x and result.y == @y - other.y

  Vector { x: @x - other.x, y: @y - other.y }
}

pub fn Vector.scaled(self, numerator: Int, denominator: Int) -> Vector {
  Vector { x: @x * numerator / denominator, y: @y * numerator / denominator }
}

// Rounded down.
pub fn Vector.length(self) -> Size {
  claim result * result <= @x * @x + @y * @y < (result + 1) * (result + 1)

  (@x * @x + @y * @y).isqrt()
}

// Shortens the vector to `max_length` if it's longer, and keeps its direction.
pub fn Vector.limited_to(self, max_length: Size) -> Vector {
  length = @length()
  if length <= max_length { self } else { @scaled(max_length, length) }
}

expect Vector { x: -3, y: 4 }.length() == 5
expect Vector { x: -30, y: 40 }.limited_to(10) == Vector { x: -6, y: 8 }
expect Vector { x: 3, y: 4 }.limited_to(10) == Vector { x: 3, y: 4 }
expect Vector {}.limited_to(0) == Vector {}
