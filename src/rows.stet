// Arithmetic on rows, which hold a number for each lane. Inside a `simd fn`, each of these
// operations becomes vector instructions, and rounds exactly as it would for a single number.
import masks
import vectors { vec3 }
import ./body { Vector }

// With AVX-512 that's two vectors, so the processor has one to work on while it waits for the
// other.
pub const width = 32

pub type Lane = Int where 0 <= it < width

pub data Row { lanes: [F32; width] }

pub Row is vector

pub inline fn Row.of(number: F32) -> Row { Row { lanes: [number; width] } }

pub inline fn Row.from_lanes(number: fn(Lane) -> F32) -> Row {
  var lanes = [F32(0); width]
  for lane in 0..width { lanes[lane] = number(lane) }
  Row { lanes }
}

// Stores a row in memory. An assignment would do the same, but by way of the stack.
pub inline fn Row.put(edit self, b: Row) {
  for k in 0..width { @lanes[k] = b.lanes[k] }
}

pub inline fn Row.times(self, b: Row) -> Row { Row.from_lanes(k => @lanes[k] * b.lanes[k]) }
pub inline fn Row.over(self, b: Row) -> Row { Row.from_lanes(k => @lanes[k] / b.lanes[k]) }
pub inline fn Row.abs(self) -> Row { Row.from_lanes(k => @lanes[k].abs()) }
pub inline fn Row.sqrt(self) -> Row { Row.from_lanes(k => @lanes[k].sqrt()) }

pub inline fn Row.mul_add(self, by: Row, plus: Row) -> Row {
  Row.from_lanes(k => @lanes[k].mul_add(by.lanes[k], plus.lanes[k]))
}

pub inline fn Row.min(self, b: Row) -> Row {
  Row.from_lanes(k => if @lanes[k] < b.lanes[k] { @lanes[k] } else { b.lanes[k] })
}

pub inline fn Row.max(self, b: Row) -> Row {
  Row.from_lanes(k => if @lanes[k] > b.lanes[k] { @lanes[k] } else { b.lanes[k] })
}

pub inline fn Row.at_least_zero(self) -> Row {
  claim every k in 0..width {
    identical(result.lanes[k], if 0.0 < @lanes[k] { @lanes[k] } else { 0.0 })
  }

  Row.from_lanes(k => if 0.0 < @lanes[k] { @lanes[k] } else { 0.0 })
}

// A yes or a no for each lane. Each is as wide as a number, as a vector comparison's results are.
pub type Mask { lanes: [i32; width] }

pub spec fn Mask.has(self, lane: Lane) -> Bool { @lanes[lane] < 0 }

pub inline fn Mask.empty() -> Mask { Mask { lanes: [0; width] } }

pub inline fn Mask.full() -> Mask { Mask { lanes: [-1; width] } }

pub inline fn Mask.to_set(self) -> LaneSet {
  claim every k in 0..width { result.has(k) == @has(k) }

  LaneSet { bits: masks.bitmask_x32(k => @lanes[k] < 0) }
}

pub inline fn Row.is_below(self, b: Row) -> Mask {
  claim every k in 0..width { result.has(k) == (@lanes[k] < b.lanes[k]) }

  var lanes = [i32(0); width]
  for k in 0..width {
    lanes[k] = if @lanes[k] < b.lanes[k] { -1 } else { 0 }
  }

  Mask { lanes }
}

pub inline fn Row.equals(self, b: Row) -> Mask {
  var lanes = [i32(0); width]
  for k in 0..width {
    lanes[k] = if @lanes[k] == b.lanes[k] { -1 } else { 0 }
  }

  Mask { lanes }
}

pub inline fn Mask.both(self, b: Mask) -> Mask {
  claim every k in 0..width { result.has(k) == (@has(k) and b.has(k)) }

  var lanes = [i32(0); width]
  for k in 0..width { lanes[k] = @lanes[k] & b.lanes[k] }
  Mask { lanes }
}

pub inline fn Mask.without(self, b: Mask) -> Mask {
  claim every k in 0..width { result.has(k) == (@has(k) and not b.has(k)) }

  var lanes = [i32(0); width]
  for k in 0..width { lanes[k] = @lanes[k] & ~b.lanes[k] }
  Mask { lanes }
}

pub inline fn Mask.choose(self, yes: Row, no: Row) -> Row {
  claim every k in 0..width {
    identical(result.lanes[k], if @has(k) { yes.lanes[k] } else { no.lanes[k] })
  }

  Row.from_lanes(k => if @lanes[k] < 0 { yes.lanes[k] } else { no.lanes[k] })
}

// A bit for each lane, for code that visits lanes one at a time.
pub data LaneSet { bits: u32 }

pub fn LaneSet.empty() -> LaneSet {
  claim every k in 0..width { not result.has(k) }

  LaneSet { bits: 0 }
}

pub fn LaneSet.all() -> LaneSet { LaneSet { bits: ~u32(0) } }

pub fn LaneSet.only(lane: Lane) -> LaneSet {
  claim every k in 0..width { result.has(k) == (k == lane) }

  LaneSet { bits: u32(1) << lane }
}

pub fn LaneSet.both(self, b: LaneSet) -> LaneSet {
  claim every k in 0..width { result.has(k) == (@has(k) and b.has(k)) }

  LaneSet { bits: @bits & b.bits }
}

pub fn LaneSet.either(self, b: LaneSet) -> LaneSet {
  claim every k in 0..width { result.has(k) == (@has(k) or b.has(k)) }

  LaneSet { bits: @bits | b.bits }
}

pub fn LaneSet.without(self, b: LaneSet) -> LaneSet {
  claim every k in 0..width { result.has(k) == (@has(k) and not b.has(k)) }

  LaneSet { bits: @bits & ~b.bits }
}

pub fn LaneSet.has(self, lane: Lane) -> Bool { (@bits >> lane) & 1 == 1 }
pub fn LaneSet.is_empty(self) -> Bool { @bits == 0 }
pub fn LaneSet.size(self) -> Int { @bits.count_ones() }

pub inline fn LaneSet.to_mask(self) -> Mask {
  var lanes = [i32(0); width]
  for k in 0..width {
    lanes[k] = if @bits & (u32(1) << k) != 0 { -1 } else { 0 }
  }

  Mask { lanes }
}

pub LaneSet is Iterator {
  fn next(edit self) -> Lane? {
    // A loop visits each lane of the set once, and no other.
    claim if result is some(lane) {
      (old self).has(lane) and every k in 0..width { @has(k) == ((old self).has(k) and k != lane) }
    } else {
      @is_empty() and (old self).is_empty()
    }

    lane = try Lane.of(@bits.trailing_zeros())
    @bits &= @bits -% 1
    lane
  }
}

// A position in a list, for each lane.
pub data Indexes { lanes: [u32; width] }

pub inline fn Indexes.of(index: u32) -> Indexes { Indexes { lanes: [index; width] } }

pub inline fn Indexes.next(self) -> Indexes {
  var lanes = [u32(0); width]
  for k in 0..width { lanes[k] = @lanes[k] +% 1 }
  Indexes { lanes }
}

pub inline fn Indexes.is_at_least(self, index: u32) -> Mask {
  var lanes = [i32(0); width]
  for k in 0..width {
    lanes[k] = if @lanes[k] >= index { -1 } else { 0 }
  }

  Mask { lanes }
}

pub inline fn Mask.choose_indexes(self, yes: Indexes, no: Indexes) -> Indexes {
  var lanes = [u32(0); width]
  for k in 0..width {
    lanes[k] = if @lanes[k] < 0 { yes.lanes[k] } else { no.lanes[k] }
  }

  Indexes { lanes }
}

// A three-dimensional vector for each lane.
pub data Row3 { x: Row, y: Row, z: Row }

pub Row3 is vector

pub inline fn Row3.of(v: Vector) -> Row3 { Row3 { x: Row.of(v.x), y: Row.of(v.y), z: Row.of(v.z) } }

pub fn Row3.get(self, lane: Lane) -> Vector { vec3(@x.lanes[lane], @y.lanes[lane], @z.lanes[lane]) }

pub fn Row3.set(edit self, lane: Lane, v: Vector) {
  @x.lanes[lane] = v.x
  @y.lanes[lane] = v.y
  @z.lanes[lane] = v.z
}

pub inline fn Row3.put(edit self, b: Row3) {
  @x.put(b.x)
  @y.put(b.y)
  @z.put(b.z)
}

pub inline fn Row3.times(self, b: Row3) -> Row3 { Row3 { x: @x * b.x, y: @y * b.y, z: @z * b.z } }

pub inline fn Row3.scale(self, by: Row) -> Row3 { Row3 { x: @x * by, y: @y * by, z: @z * by } }

pub inline fn Row3.divide(self, by: Row) -> Row3 { Row3 { x: @x / by, y: @y / by, z: @z / by } }

pub inline fn Row3.add_scaled(self, b: Row3, by: Row) -> Row3 {
  Row3 { x: b.x.mul_add(by, @x), y: b.y.mul_add(by, @y), z: b.z.mul_add(by, @z) }
}

pub inline fn Row3.dot(self, b: Row3) -> Row { @x.mul_add(b.x, @y.mul_add(b.y, @z * b.z)) }

pub inline fn Row3.cross(self, b: Row3) -> Row3 {
  Row3 {
    x: @y.mul_add(b.z, -(@z * b.y)),
    y: @z.mul_add(b.x, -(@x * b.z)),
    z: @x.mul_add(b.y, -(@y * b.x)),
  }
}

// The library's vectors round each product, so these match them, and the two above don't.
pub inline fn Row3.unfused_dot(self, b: Row3) -> Row {
  claim every k in 0..width { identical(result.lanes[k], @get(k).dot(b.get(k))) }

  @x * b.x + @y * b.y + @z * b.z
}

pub inline fn Row3.unfused_cross(self, b: Row3) -> Row3 {
  Row3 { x: @y * b.z - @z * b.y, y: @z * b.x - @x * b.z, z: @x * b.y - @y * b.x }
}

pub inline fn Row3.equals(self, b: Row3) -> Mask {
  @x.equals(b.x).both(@y.equals(b.y)).both(@z.equals(b.z))
}

pub inline fn Mask.or_zero3(self, yes: Row3) -> Row3 { @choose3(yes, Row3.of(Vector.zero())) }

pub inline fn Mask.choose3(self, yes: Row3, no: Row3) -> Row3 {
  Row3 { x: @choose(yes.x, no.x), y: @choose(yes.y, no.y), z: @choose(yes.z, no.z) }
}
