// A bounding volume hierarchy, which finds the boxes that touch a given one without trying each.
import ./geometry { Axis, Point, Triangle, point }

// A box whose sides are parallel to the axes. It includes its border.
pub data Bounds { low: Point, high: Point }

pub fn Bounds.at(p: Point) -> Bounds { Bounds { low: p, high: p } }

spec fn Bounds.has(self, p: Point) -> Bool {
  @low.x <= p.x <= @high.x and @low.y <= p.y <= @high.y and @low.z <= p.z <= @high.z
}

pub fn Bounds.of(triangle: Triangle) -> Bounds {
  claim result.has(triangle.a) and result.has(triangle.b) and result.has(triangle.c)

  Bounds.at(triangle.a).joined(Bounds.at(triangle.b)).joined(Bounds.at(triangle.c))
}

pub fn Bounds.joined(self, other: Bounds) -> Bounds {
  Bounds {
    low: point(min(@low.x, other.low.x), min(@low.y, other.low.y), min(@low.z, other.low.z)),
    high: point(max(@high.x, other.high.x), max(@high.y, other.high.y), max(@high.z, other.high.z)),
  }
}

pub fn Bounds.touches(self, other: Bounds) -> Bool {
  claim every p: Point {
    if @has(p) and other.has(p) { result }
  }

  @low.x <= other.high.x
    and other.low.x <= @high.x
    and @low.y <= other.high.y
    and other.low.y <= @high.y
    and @low.z <= other.high.z
    and other.low.z <= @high.z
}

pub spec fn Bounds.covers(self, other: Bounds) -> Bool {
  @low.x <= other.low.x
    and other.high.x <= @high.x
    and @low.y <= other.low.y
    and other.high.y <= @high.y
    and @low.z <= other.low.z
    and other.high.z <= @high.z
}

// Returns the smallest box around all of the items' boxes.
fn enclosing<T>(items: [T], bounds_of: fn(T) -> Bounds) -> Bounds {
  require items.size > 0

  claim every item in items { result.covers(bounds_of(item)) }

  var bounds = bounds_of(items[0])
  for item in items { bounds = bounds.joined(bounds_of(item)) }
  bounds
}

pub spec fn is_box_of(bounds: Bounds, triangles: [Triangle]) -> Bool {
  every t in triangles { bounds.covers(Bounds.of(t)) }
}

pub fn box_of(triangles: [Triangle]) -> Bounds {
  claim is_box_of(result, triangles)

  enclosing(triangles, triangle => Bounds.of(triangle))
}

fn Bounds.extent(self, axis: Axis) -> i128 { i128(@high.along(axis)) - @low.along(axis) }

type End = low | high

fn Bounds.corner(self, end: End) -> Point {
  if end == :low { @low } else { @high }
}

pub data Entry { id: Int, bounds: Bounds }

pub type Tree = leaf(List<Entry>) | branch(Bounds, Tree, Tree)

const max_leaf_size = 4

pub spec fn Tree.holds(self, entry: Entry) -> Bool {
  match self {
    :leaf(entries) => entries.has(entry)
    :branch(_, left, right) => left.holds(entry) or right.holds(entry)
  }
}

pub spec fn Tree.entries(self) -> [Entry] {
  claim every entry: Entry { result.has(entry) == @holds(entry) }

  match self {
    :leaf(entries) => entries
    :branch(_, left, right) => left.entries() + right.entries()
  }
}

pub spec fn ids_touching(entries: [Entry], target: Bounds) -> [Int] {
  claim every entry in entries {
    if entry.bounds.touches(target) { result.has(entry.id) }
  }

  entries.filter(entry => entry.bounds.touches(target)).map(entry => entry.id)
}

// Each branch's box covers all that's below it.
pub spec fn Tree.is_sound(self) -> Bool {
  :branch(bounds, left, right) = self else return true
  left.is_sound() and right.is_sound() and every entry: Entry {
    if @holds(entry) { bounds.covers(entry.bounds) }
  }
}

// Each level halves the spread of one of the boxes' six sides, so there are fewer than 400 levels.
pub fn Tree.new(take entries: List<Entry>) -> Tree {
  claim result.is_sound()
  claim every entry: Entry { result.holds(entry) == (old entries).has(entry) }
  claim is_permutation(result.entries(), old entries)

  if entries.size <= max_leaf_size { return :leaf(entries) }
  cut = choose_cut(entries) else return :leaf(entries)
  bounds = enclosing(entries, entry => entry.bounds)
  (lower, upper) = divide(entries, cut)
  :branch(bounds, Tree.new(lower), Tree.new(upper))
}

// Divides boxes by where one of their ends is.
type Cut { end: End, axis: Axis, at: Int }

fn Cut.is_below(self, bounds: Bounds) -> Bool { @at < bounds.corner(@end).along(@axis) }

fn divide(take entries: List<Entry>, cut: Cut) -> (List<Entry>, List<Entry>) {
  claim every entry: Entry {
    (result.0.has(entry) or result.1.has(entry)) == (old entries).has(entry)
  }

  claim is_permutation(result.0 + result.1, old entries)

  lower = entries.filter(entry => not cut.is_below(entry.bounds))
  upper = entries.filter(entry => cut.is_below(entry.bounds))
  (lower, upper)
}

// Cuts halfway through the entries' low or high ends, wherever those are most spread out, which
// leaves some on each side. Returns none if all the boxes are the same.
//
// The spread is measured against the boxes' own length. Otherwise long boxes would be divided along
// their length, where both halves overlap, and every search would have to try both. The scores are
// floats, but rounding them can only change how fast a search is, and not what it finds.
fn choose_cut(entries: [Entry]) -> Cut? {
  require entries.size > 0

  lengths = Axis.all.map(axis => F64(entries.sum(entry => entry.bounds.extent(axis) + 1)))
  var best: Cut? = none, best_score = 0.0
  for end in End.all {
    corners = enclosing(entries, entry => Bounds.at(entry.bounds.corner(end)))
    for i, axis in Axis.all {
      spread = corners.extent(axis)
      score = F64(spread) / lengths[i]
      if score > best_score {
        best = Cut { end, axis, at: corners.low.along(axis) + Int(spread / 2) }
        best_score = score
      }
    }
  }

  best
}

// Returns the ids of the entries that touch `target`, in no particular order.
pub fn Tree.touching(self, target: Bounds) -> List<Int> {
  claim if @is_sound() { result == ids_touching(@entries(), target) }

  var ids = List<Int>()
  @collect(target, edit ids)
  ids
}

fn Tree.collect(self, target: Bounds, edit ids: List<Int>) {
  claim if @is_sound() { ids == old ids + ids_touching(@entries(), target) }

  match self {
    :leaf(entries) => for entry in entries {
      if entry.bounds.touches(target) { ids.push(entry.id) }
    }
    :branch(bounds, left, right) => if bounds.touches(target) {
      left.collect(target, edit ids)
      right.collect(target, edit ids)
    }
  }
}

// How many ids `touching` would return, but no more than `limit`, where the search stops.
pub fn Tree.count_touching(self, target: Bounds, limit: Size) -> Size {
  claim if @is_sound() { result == min(ids_touching(@entries(), target).size, limit) }

  match self {
    :leaf(entries) => min(entries.count(entry => entry.bounds.touches(target)), limit)
    :branch(bounds, left, right) => {
      if limit == 0 or not bounds.touches(target) { return 0 }
      count = left.count_touching(target, limit)
      count + right.count_touching(target, limit - count)
    }
  }
}

// How many boxes `touching` would try, which is its cost. It stops counting soon after `limit`.
pub fn Tree.boxes_tried(self, target: Bounds, limit: Int) -> Int {
  match self {
    :leaf(entries) => entries.size
    :branch(bounds, left, right) => {
      if limit <= 0 or not bounds.touches(target) { return 1 }
      tried = 1 + left.boxes_tried(target, limit - 1)
      tried + right.boxes_tried(target, limit - tried)
    }
  }
}
