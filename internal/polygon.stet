// Convex polygons, and what's left of one when another is laid over it.

import ./geometry { Edge, Frame, Point }

// It's convex, and its corners go clockwise.
pub type Polygon { pub readonly corners: List<Point> }

pub Polygon is Equal

internal fn Polygon.of(frame: Frame) -> Polygon { Polygon { corners: copy frame.corners()[..] } }

pub fn Polygon.area(self) -> F64 {
  var twice = 0.0
  for i in 2..@corners.size {
    twice += (@corners[i - 1] - @corners[0]).cross(@corners[i] - @corners[0])
  }

  twice / 2.0
}

// Adds the parts of the polygon that are outside `cover` to `rest`. They don't overlap, and no cut
// is made that would shave off less than `tolerance`.
internal fn Polygon.subtract(take self, cover: Frame, tolerance: F64, edit rest: List<Polygon>) {
  var inside = copy self, outside = List<Polygon>()
  for edge in Edge.all {
    heights = inside.corners.map(corner => {
      height = cover.height_outside(corner, edge)
      if height.abs() <= tolerance { 0.0 } else { height }
    })

    // The cover misses the polygon after all, so the cuts so far were needless.
    if heights.all(height => height >= 0.0) {
      rest.push(self)
      return
    }

    if heights.any(height => height > 0.0) {
      outside.push(inside.part_above(heights))
      inside = inside.part_above(heights.map(height => -height))
    }
  }

  rest.append(outside)
}

// Returns the part that's on or above a line, given each corner's height over the line.
fn Polygon.part_above(self, heights: [F64]) -> Polygon {
  var corners = List<Point>()
  for i, corner in @corners {
    next = (i + 1) % @corners.size
    if heights[i] >= 0.0 { corners.push(corner) }
    if heights[i].sign() * heights[next].sign() < 0.0 {
      corners.push(corner.mix(@corners[next], heights[i] / (heights[i] - heights[next])))
    }
  }

  Polygon { corners }
}
