// Works out how a solid's mass is spread, if it's of one material throughout.
import vectors { Vec3, vec3 }
import extra/space { Mat3 }
import ./solid { Solid }

pub data Mass {
  volume: F64,
  center: Vec3<F64>,
  axes: Mat3<F64>,     // its columns are the principal axes, which are right-handed
  moments: Vec3<F64>,  // the moment of inertia about each of those axes, for a mass of 1
}

// Cuts the solid into tetrahedra, each from one corner to a triangle, and adds up their integrals.
pub fn Mass.of(solid: Solid) -> Mass {
  origin = solid.points[0]
  var volume = 0.0, first_moment = Vec3.zero<F64>(), second_moment = outer(Vec3.zero<F64>())
  for triangle in solid.triangles {
    a = solid.points[triangle.a] - origin
    b = solid.points[triangle.b] - origin
    c = solid.points[triangle.c] - origin
    part = a.dot(b.cross(c)) / 6.0
    volume += part
    first_moment += (a + b + c) * (part / 4.0)
    second_moment += (outer(a) + outer(b) + outer(c) + outer(a + b + c)) * (part / 20.0)
  }

  offset = first_moment / volume
  spread = second_moment / volume - outer(offset)
  inertia = Mat3.identity<F64>() * (spread.x.x + spread.y.y + spread.z.z) - spread
  axes = principal_axes(inertia)
  moments = vec3(
    axes.x.dot(inertia.apply(axes.x)),
    axes.y.dot(inertia.apply(axes.y)),
    axes.z.dot(inertia.apply(axes.z)),
  )

  Mass { volume, center: origin + offset, axes, moments }
}

// Expresses a direction, or an offset from the center, along the principal axes.
pub fn Mass.along_axes(self, v: Vec3<F64>) -> Vec3<F64> { @axes.transpose().apply(v) }

fn outer(v: Vec3<F64>) -> Mat3<F64> { Mat3 { x: v * v.x, y: v * v.y, z: v * v.z } }

// Jacobi's method. Each sweep about doubles the digits that are right, so ten is plenty.
fn principal_axes(inertia: Mat3<F64>) -> Mat3<F64> {
  var Mat3 { x, y, z } = Mat3.identity<F64>()
  for _ in 0..10 {
    decouple(inertia, edit x, edit y)
    decouple(inertia, edit y, edit z)
    decouple(inertia, edit z, edit x)
  }

  Mat3 { x, y, z }
}

// Turns two axes in their plane, by at most 45 degrees, so that their product of inertia is 0.
fn decouple(inertia: Mat3<F64>, edit p: Vec3<F64>, edit q: Vec3<F64>) {
  product = p.dot(inertia.apply(q))
  if product == 0.0 { return }

  angle = (2.0 * product / (p.dot(inertia.apply(p)) - q.dot(inertia.apply(q)))).atan() / 2.0
  (p, q) = (p * angle.cos() + q * angle.sin(), q * angle.cos() - p * angle.sin())
}
