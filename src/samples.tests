// The sample dice and tables, for the tests of other modules.
import random { Rng }
import vectors { Vec3, vec3 }
import ./body { Body, Motion, Steps, Vector }
import ./hull { Hull }
import ./mass { Mass }
import ./model { Experiment, Finish, Outcome, Rounds, Table }
import ./shape_file { Corner }
import ./solid { Solid }
import ./tally { Tally }

const files = embed "../dice/"
const awkward_files = embed "../dice/awkward/"

pub type Sample = barrel | crystal | cube | d12 | leaning | wedge

pub fn Sample.file(self) -> Text {
  (_, bytes) = files.first_where(((name, _)) => name == "{@name}.die") else panic("no such sample")
  bytes.utf8_lossy()
}

// These dice are hard to settle. The roof rocks on a short ridge, and each of the others often
// lands on a face from which it's easily tipped.
pub type Awkward = blade | chip | gem | lens | roof | shard

pub fn Awkward.file(self) -> Text {
  (_, bytes) =
    awkward_files.first_where(((name, _)) => name == "{@name}.die") else panic("no such die")
  bytes.utf8_lossy()
}

// A block 10 wide and 16 high, whose top is `lean` to one side. At 10, it's balanced on an edge.
pub fn leaning_block(lean: F64) -> Text {
  far = (lean + 10.0).to_fixed(4)
  "A 0 0 0\nB 10 0 0\nC 10 12 0\nD 0 12 0\nE {lean} 0 16\nF {far} 0 16\nG {far} 12 16\nH {lean} 12 16"
}

// On A B D or B C D, its center is right above an edge.
pub const balanced = "A 0 10 1\nB 20 10 0\nC 10 5 1\nD 10 10 0"

// Both of its faces have all four corners.
pub const twisted_wafer = "A 0 0 0\nB 100 0 0.3\nC 100 100 0\nD 0 100 0.3"

// A three-sided barrel with a mold's draft of half a degree each way from its middle.
pub const drafted = """
  A 9.860370 0 -8
  B -4.930185 8.539331 -8
  C -4.930185 -8.539331 -8
  D 10 0 0
  E -5 8.660254 0
  F -5 -8.660254 0
  G 9.860370 0 8
  H -4.930185 8.539331 8
  I -4.930185 -8.539331 8
  """

// A die with two regular polygons as its ends. The base has a radius of 10, and its corners are a0,
// a1 and so on, below b0, b1 and so on.
pub fn frustum(sides: Int, top_radius: F64, height: F64) -> Text {
  polygon("a", sides, 10.0, 0.0) + polygon("b", sides, top_radius, height)
}

pub fn polygon(name: Str, sides: Int, radius: F64, z: F64) -> Text {
  List
    .filled_by(sides, index => {
      angle = F64.to_radians(360.0 * F64(index) / F64(sides))
      "{name}{index} {radius * angle.cos()} {radius * angle.sin()} {z}\n"
    })
    .join("")
}

pub fn Sample.solid(self) -> Solid { solid_of(@file()) }

pub fn solid_of(text: Str) -> Solid { Solid.new(shape_file.parse(text)) }

pub fn body_from(solid: Solid, steps: Steps = :usual) -> Body {
  Body.new(solid, Mass.of(solid), steps)
}

pub fn Sample.body(self) -> Body { body_from(@solid()) }

pub fn body_of(text: Str) -> Body { body_from(solid_of(text)) }

// The averages over a face's triangles, by their areas. The normal points out of the solid.
pub data Average { normal: Vec3<F64>, center: Vec3<F64> }

pub fn face_averages(solid: Solid) -> List<Average> {
  surface = Hull.of(solid.points) else panic("a solid has a hull")
  solid.faces.map(face => {
    var outward = Vec3.zero<F64>(), weighted_center = Vec3.zero<F64>(), area = 0.0
    for triangle in face.triangles {
      part = surface.area_vector(triangle)
      middle = (solid.points[triangle.a] + solid.points[triangle.b] + solid.points[triangle.c]) / 3
      outward += part
      weighted_center += middle * part.length()
      area += part.length()
    }

    normal = outward.normalize() else panic("a face has an area")
    Average { normal, center: weighted_center / area }
  })
}

// Returns each face's normal, divided by its distance from the center, in the body's axes and
// units. A ray from the center leaves through the face whose pole has the largest dot product with
// it.
pub fn poles(solid: Solid) -> List<Vector> {
  mass = Mass.of(solid)
  radius = solid.points.map(point => (point - mass.center).length()).max() else panic("no corners")
  face_averages(solid).map(face => {
    (mass.along_axes(face.normal) * (radius / face.normal.dot(face.center - mass.center))).to_f32()
  })
}

// Sets a die down on a face, whether or not it can stand there.
pub fn lying_on(solid: Solid, face: Size) -> Motion {
  pole = poles(solid)[face]
  still = Vector.zero()
  Motion { height: 1.0 / pole.length(), up: -pole / pole.length(), velocity: still, spin: still }
}

// Makes a lopsided die, with its corners on a ball that's stretched differently along each axis.
// Returns none if they happen to lie nearly in one plane.
pub fn random_solid(seed: Int) -> Solid? {
  var rng = random.new(seed)
  stretch = vec3(1.0, 1.0 + rng.float(), 1.0 + 2.0 * rng.float())
  stretched_solid(edit rng, stretch, 16)
}

fn stretched_solid(edit rng: Rng, stretch: Vec3<F64>, max_corners: Int) -> Solid? {
  corners = List.filled_by(rng.between(4, max_corners), index => {
    direction = vec3(rng.normal(), rng.normal(), rng.normal()).normalize_or_zero()
    Corner { name: "c{index}", position: direction * stretch }
  })

  Solid.new(corners) catch :too_thin { return none }
}

pub type Proportions = stout | thin | slender | ribbon

// Makes a lopsided die or a prism, which may be nearly as thin or as slender as is accepted.
pub fn drawn_body(seed: Int, proportions: Proportions) -> Body {
  var rng = random.new(seed)
  loop {
    ratio = 5.0 * F64(40).pow(rng.float())
    stretch = match proportions {
      :stout => vec3(1.0, 1.0, 0.5 + rng.float())
      :thin => vec3(ratio, ratio, 1.0)
      :slender => vec3(1.0, 1.0, ratio)
      :ribbon => vec3(1.0, ratio.sqrt(), ratio)
    }

    drawn = if rng.chance(0.5) {
      stretched_solid(edit rng, stretch, 20)
    } else {
      prism(rng.between(3, 10), stretch)
    }

    if drawn is some(solid) { return body_from(solid) }
  }
}

fn prism(sides: Int, stretch: Vec3<F64>) -> Solid? {
  corners = List.filled_by(2 * sides, index => {
    angle = F64.to_radians(360.0 * F64(index / 2) / F64(sides))
    position = vec3(angle.cos(), angle.sin(), F64(index % 2 * 2 - 1)) * stretch
    Corner { name: "c{index}", position }
  })

  Solid.new(corners) catch :too_thin { return none }
}

// The ends of both settings' ranges, and some tables in between.
pub table Surface | bounce: F32 | friction: F32 {
  usual           | 0.4         | 0.4
  frictionless    | 0.0         | 0.0
  oiled           | 0.3         | 1e-30
  glass           | 0.8         | 0.1
  elastic         | 1.0         | 1.0
  felt            | 0.0         | 3.0
  sticky          | 0.2         | 3.4e38
}

pub fn Surface.to_table(self) -> Table { Table { bounce: @bounce, friction: @friction } }

pub const usual_table = Surface.usual.to_table()

pub type Tenths = Int where 0 <= it <= 10

// Takes the bounce in tenths of 1, and the friction in tenths of 2.
pub fn table_of(bounce: Tenths, friction: Tenths) -> Table {
  Table { bounce: F32(bounce) / 10.0, friction: F32(friction) / 5.0 }
}

// What the default --max-steps comes to.
pub const default_rounds = 300_000 / model.ticks_per_round

pub fn on_usual_table(body: Body, seed: Int, max_rounds: Rounds = default_rounds) -> Experiment {
  Experiment { body, table: usual_table, seed, max_rounds }
}

// The kinds of lopsided die that a tilt of about a degree or less would tip off one of their lower
// faces, which are those that they often land on. None of their faces barely stands.
pub type FinelyBalanced = chunky | flat | long

pub fn FinelyBalanced.solid(self, seed: Int) -> Solid {
  var rng = random.new(seed)
  loop {
    stretch = match self {
      :chunky => vec3(1.0, 1.5, 2.0)
      :flat => vec3(1.0, 10.0, 10.0) * vec3(0.1 + rng.float(), 1.0, 1.0)
      :long => vec3(1.0, 1.0 + rng.float(), 10.0)
    }

    solid = stretched_solid(edit rng, stretch, 20) else continue
    body = body_from(solid)
    lowest = body.footings.map(footing => footing.height).min() else panic("a die can lie somehow")
    is_fine = body.footings.any(footing => {
      footing.height < 1.3 * lowest and footing.lift < 2e-4 * footing.height
    })

    if is_fine and not body.stances.has(:barely_stands) { return solid }
  }
}

pub fn FinelyBalanced.body(self, seed: Int) -> Body { body_from(@solid(seed)) }

// Draws evenly from the orders of magnitude between two numbers.
pub fn any_size(edit rng: Rng, low: F64, high: F64) -> F64 { low * (high / low).pow(rng.float()) }

// Makes a die that's 20 long, and can rock on a keel whose corners are close together in the middle
// of its length. It has up to 18 corners, and none of its faces barely stands.
pub fn rocker(seed: Int) -> Body {
  var rng = random.new(seed)
  loop {
    (depth, width) = (any_size(edit rng, 0.1, 4.0), any_size(edit rng, 0.1, 10.0))
    keel_length = min(depth, width) * any_size(edit rng, 0.005, 0.5)
    curve = any_size(edit rng, 0.02, 1.0) / depth
    count = rng.between(2, 7)
    keel = List.filled_by(count, index => {
      x = keel_length * (F64(index) / F64(count - 1) - 0.5)
      vec3(x, 0.0, curve * x * x)
    })

    // It's either a prism with that outline, or comes to a point at each side.
    outline = keel + [vec3(-10.0, 0.0, depth), vec3(10.0, 0.0, depth)]
    side = vec3(0.0, width, 0.0)
    points = if rng.chance(0.5) {
      outline.map(point => point - side) + outline.map(point => point + side)
    } else {
      outline + [vec3(0.0, -width, depth), vec3(0.0, width, depth)]
    }

    corners = List.filled_by(points.size, at => Corner { name: "c{at}", position: points[at] })
    solid = Solid.new(corners) catch :too_thin { continue }
    body = body_from(solid)
    if not body.stances.has(:barely_stands) { return body }
  }
}

// Makes a flattish die with small whole-number corners, whose center is often right above an edge.
// None of its faces barely stands.
pub fn whole_number_solid(seed: Int) -> Solid {
  var rng = random.new(seed)
  loop {
    scale = vec3(F64(rng.between(3, 10)), F64(rng.between(1, 10)), 1.0)
    corners = List.filled_by(rng.between(4, 7), index => {
      cell = vec3(F64(rng.below(3)), F64(rng.below(3)), F64(rng.below(3)))
      Corner { name: "c{index}", position: cell * scale }
    })

    solid = Solid.new(corners) catch _ { continue }
    if not body_from(solid).stances.has(:barely_stands) { return solid }
  }
}

// Makes a block that leans to within a degree or two of its balance, with slightly bent faces.
pub fn random_block(seed: Int) -> Solid {
  var rng = random.new(seed)
  corners = shape_file.parse(leaning_block(9.6 + 0.6 * rng.float()))
  error = 0.04 * rng.float()
  Solid.new(corners.map(corner => {
    nudge = vec3(rng.normal(), rng.normal(), rng.normal()) * error
    Corner { ..corner, position: corner.position + nudge }
  }))
}

// Counts a run whose throws had these outcomes.
pub fn tally_of(outcomes: [Outcome], faces: Size) -> Tally {
  finished = List.filled_by(outcomes.size, number => Finish { number, outcome: outcomes[number] })
  Tally.of(finished, faces)
}
