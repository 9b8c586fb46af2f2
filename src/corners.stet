// Finds the corner that's lowest in each lane.
import ./body { Body, Vector }
import ./rows { Indexes, Row, Row3 }

// Searching three corners at a time takes fewer instructions to keep track of the winner.
data Trio { start: u32, first: Vector, second: Vector, third: Vector }

// One shuffle can look up a coordinate for every lane, among this many corners.
const page_size = 16

data Page { start: u32, x: [F32; page_size], y: [F32; page_size], z: [F32; page_size] }

// Each list holds all of a die's corners in order. Trios and pages repeat the last one to fill up.
pub type Corners { all: List<Vector>, trios: List<Trio>, pages: List<Page> }

pub fn Corners.of(body: Body) -> Corners {
  count = body.corners.size
  trios = List.filled_by(count.ceil_div(3), trio => Trio {
    start: u32(3 * trio),
    first: padded(body, 3 * trio),
    second: padded(body, 3 * trio + 1),
    third: padded(body, 3 * trio + 2),
  })

  pages = List.filled_by(count.ceil_div(page_size), page => Page.of(body, page * page_size))
  Corners { all: body.corners, trios, pages }
}

fn padded(body: Body, index: Int) -> Vector { body.corners[min(index, body.corners.size - 1)] }

fn Page.of(body: Body, start: Int) -> Page {
  zeros = [F32(0); page_size]
  var page = Page { start: u32(start), x: zeros, y: zeros, z: zeros }
  for at in 0..page_size {
    corner = padded(body, start + at)
    (page.x[at], page.y[at], page.z[at]) = (corner.x, corner.y, corner.z)
  }

  page
}

// Returns the corner that's lowest along `up`, and its offset. As in the plain module, the first
// of several that are equally low wins.
pub inline fn Corners.lowest(self, up: Row3) -> (Row3, Row) {
  var (of_one, of_two, lowest) = @trios[0].lowest_offsets(up)
  var index = Indexes.of(0)
  for trio in @trios[1..] {
    (one, two, three) = trio.lowest_offsets(up)
    is_lower = three.is_below(lowest)
    index = is_lower.choose_indexes(Indexes.of(trio.start), index)
    of_one = is_lower.choose(one, of_one)
    of_two = is_lower.choose(two, of_two)
    lowest = three.min(lowest)
  }

  index = lowest.is_below(of_one).choose_indexes(index.next(), index)
  index = lowest.is_below(of_two).choose_indexes(index.next(), index)
  (@look_up(index), lowest)
}

// Returns the lowest offset of the first corner, of the first two, and of all three.
inline fn Trio.lowest_offsets(self, up: Row3) -> (Row, Row, Row) {
  one = Row3.of(@first).dot(up)
  two = Row3.of(@second).dot(up).min(one)
  (one, two, Row3.of(@third).dot(up).min(two))
}

// Returns the three corners that are lowest along `up`, in the body's order, and an offset that no
// other is below. Corners that tie with that offset are left out, and corner 0 fills in for them.
pub inline fn Corners.three_lowest(self, up: Row3) -> (Row3, Row3, Row3, Row) {
  far = Row.of(F32.infinity())
  var lowest = far, second = far, third = far, fourth = far
  for corner in @all {
    offset = Row3.of(corner).dot(up)
    fourth = offset.max(third).min(fourth)
    third = offset.max(second).min(third)
    second = offset.max(lowest).min(second)
    lowest = offset.min(lowest)
  }

  var early = Indexes.of(0), middle = Indexes.of(0), late = Indexes.of(0), index = Indexes.of(0)
  for corner in @all {
    is_low = Row3.of(corner).dot(up).is_below(fourth)
    early = is_low.choose_indexes(middle, early)
    middle = is_low.choose_indexes(late, middle)
    late = is_low.choose_indexes(index, late)
    index = index.next()
  }

  (@look_up(early), @look_up(middle), @look_up(late), fourth)
}

inline fn Corners.look_up(self, index: Indexes) -> Row3 {
  var corner = @pages[0].look_up(index)
  for page in @pages[1..] {
    corner = index.is_at_least(page.start).choose3(page.look_up(index), corner)
  }

  corner
}

inline fn Page.look_up(self, index: Indexes) -> Row3 {
  Row3 { x: shuffle(@x, index), y: shuffle(@y, index), z: shuffle(@z, index) }
}

inline fn shuffle(numbers: [F32; page_size], index: Indexes) -> Row {
  Row.from_lanes(k => numbers[Int(index.lanes[k] & (page_size - 1))])
}
