// Vectors of whole numbers of any size, for results that don't fit in an i128.
import big { Integer }

pub data Vector { x: Integer, y: Integer, z: Integer }

pub fn vector(x: Int, y: Int, z: Int) -> Vector {
  claim result.x.value() == x and result.y.value() == y and result.z.value() == z

  Vector { x: Integer.from_int(x), y: Integer.from_int(y), z: Integer.from_int(z) }
}

pub fn Vector.plus(self, other: Vector) -> Vector {
  claim result.x.value() == @x.value() + other.x.value()
  claim result.y.value() == @y.value() + other.y.value()
  claim result.z.value() == @z.value() + other.z.value()

  Vector { x: @x.add(other.x), y: @y.add(other.y), z: @z.add(other.z) }
}

pub fn Vector.scaled(self, factor: Integer) -> Vector {
  claim result.x.value() == @x.value() * factor.value()
  claim result.y.value() == @y.value() * factor.value()
  claim result.z.value() == @z.value() * factor.value()

  Vector { x: @x.mul(factor), y: @y.mul(factor), z: @z.mul(factor) }
}

pub fn Vector.minus(self, other: Vector) -> Vector {
  claim result.x.value() == @x.value() - other.x.value()
  claim result.y.value() == @y.value() - other.y.value()
  claim result.z.value() == @z.value() - other.z.value()

  Vector { x: @x.sub(other.x), y: @y.sub(other.y), z: @z.sub(other.z) }
}

pub fn Vector.dot(self, other: Vector) -> Integer {
  claim result.value()
    == @x.value() * other.x.value() + @y.value() * other.y.value() + @z.value() * other.z.value()

  @x.mul(other.x).add(@y.mul(other.y)).add(@z.mul(other.z))
}

pub fn Vector.cross(self, other: Vector) -> Vector {
  claim result.x.value() == @y.value() * other.z.value() - @z.value() * other.y.value()
  claim result.y.value() == @z.value() * other.x.value() - @x.value() * other.z.value()
  claim result.z.value() == @x.value() * other.y.value() - @y.value() * other.x.value()

  Vector {
    x: @y.mul(other.z).sub(@z.mul(other.y)),
    y: @z.mul(other.x).sub(@x.mul(other.z)),
    z: @x.mul(other.y).sub(@y.mul(other.x)),
  }
}
