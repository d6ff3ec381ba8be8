// Outlines the parts of a grid whose values are above a level, by marching squares.

pub data Point { x: F64, y: F64 }

// The value at `xs[column]`, `ys[row]` is `values[column * ys.size + row]`. Two columns may have
// the same x, which makes a sharp step there.
pub data Grid { xs: List<F64>, ys: List<F64>, values: List<F64> }
  where values.size == xs.size * ys.size

data Node { column: Int, row: Int }

table Heading | columns: Int | rows: Int {
  up          | 0            | -1
  right       | 1            | 0
  down        | 0            | 1
  left        | -1           | 0
}

table clockwise(heading: Heading) -> Heading {
  :up    => :right
  :right => :down
  :down  => :left
  :left  => :up
}

fn Node.step(self, heading: Heading) -> Node {
  Node { column: @column + heading.columns, row: @row + heading.rows }
}

fn Grid.value(self, node: Node) -> F64? {
  if not (0 <= node.column < @xs.size and 0 <= node.row < @ys.size) { return none }
  @values[node.column * @ys.size + node.row]
}

// All that's beyond the grid counts as below the level, so every outline closes.
fn Grid.is_above(self, node: Node, level: F64) -> Bool {
  @value(node) is some(value) and value > level
}

// An outline passes between a node that's above the level and its neighbor that isn't.
data Crossing { inside: Node, outward: Heading }

fn Grid.point(self, crossing: Crossing, level: F64) -> Point {
  inside = crossing.inside
  outside = inside.step(crossing.outward)
  from = Point { x: @xs[inside.column], y: @ys[inside.row] }
  high = @value(inside) else panic("a node above the level is in the grid")
  low = @value(outside) else return from
  share = (high - level) / (high - low)
  Point {
    x: from.x + share * (@xs[outside.column] - from.x),
    y: from.y + share * (@ys[outside.row] - from.y),
  }
}

// Follows the outline through one cell, with the inside on its right.
fn Grid.next(self, crossing: Crossing, level: F64) -> Crossing {
  forward = clockwise(crossing.outward)
  ahead = crossing.inside.step(forward)
  diagonal = ahead.step(crossing.outward)
  if not @is_above(ahead, level) {
    Crossing { inside: crossing.inside, outward: forward }
  } else if not @is_above(diagonal, level) {
    Crossing { inside: ahead, outward: crossing.outward }
  } else {
    Crossing { inside: diagonal, outward: clockwise(clockwise(forward)) }
  }
}

// Returns closed outlines. A hole's runs the other way, so either of SVG's fill rules leaves it
// open.
pub fn Grid.outlines(self, level: F64) -> List<List<Point>> {
  // Every outline passes over the top of some node, so only those crossings are tried as starts.
  var outlines = List<List<Point>>(), passed_over = Set<Node>()
  for column in 0..@xs.size {
    for row in 0..@ys.size {
      node = Node { column, row }
      if not @is_above(node, level) or @is_above(node.step(:up), level) { continue }
      if passed_over.has(node) { continue }

      start = Crossing { inside: node, outward: :up }
      var outline = List<Point>(), crossing = start
      loop {
        outline.push(@point(crossing, level))
        if crossing.outward is :up { passed_over.add(crossing.inside) }
        crossing = @next(crossing, level)
        if crossing == start { break }
      }

      outlines.push(outline)
    }
  }

  outlines
}

// Returns SVG path data, to a tenth of a pixel, and without the points in the middle of a level or
// upright line.
pub fn path_data(outlines: [List<Point>]) -> Text {
  var path = ""
  for outline in outlines {
    var points = outline.map(point => Point { x: point.x.round_to(1), y: point.y.round_to(1) })
    points.dedup()
    for at, point in points {
      if 0 < at < points.size - 1 and is_in_line(points[at - 1], point, points[at + 1]) { continue }
      path.add("{if at == 0 { "M" } else { " " }}{point.x},{point.y}")
    }

    path.add("Z")
  }

  path
}

fn is_in_line(a: Point, b: Point, c: Point) -> Bool { a.x == b.x == c.x or a.y == b.y == c.y }
