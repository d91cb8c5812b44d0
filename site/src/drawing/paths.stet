// Turns a river's bands and ribbons into the outlines that SVG draws.
import ./river { Band, Inflow, Ribbon, River }

data Point { x: F64, y: F64 }

pub fn of_band(river: River, band: Band) -> Text {
  var edge = List<Point>()
  for at, y in band.tops {
    if at > 0 and y == band.tops[at - 1] { continue }
    column = band.first + at
    if at > 0 {
      edge.push(Point { x: river.bend_at(column), y: band.tops[at - 1] })
    }

    edge.push(Point { x: river.straight_at(column), y })
  }

  edge.push(Point { x: river.bend_at(band.first + band.tops.size), y: band.last_top() })
  between(edge, edge.map(point => Point { ..point, y: point.y + band.thickness }))
}

pub fn of_ribbon(river: River, ribbon: Ribbon) -> Text {
  (start, end) = (ribbon.start, ribbon.end)
  (left, right) = (river.bend_at(ribbon.column), river.straight_at(ribbon.column))
  between(
    [Point { x: left, y: start.top }, Point { x: right, y: end.top }],
    [
      Point { x: left, y: start.top + start.thickness },
      Point { x: right, y: end.top + end.thickness },
    ],
  )
}

// It starts from a point, halfway through the bend, so that it touches no earlier band.
pub fn of_inflow(river: River, inflow: Inflow) -> Text {
  right = river.straight_at(inflow.column)
  bottom = inflow.end.top + inflow.end.thickness
  tip = Point { x: (river.bend_at(inflow.column) + right) / 2.0, y: bottom }
  between([tip, Point { x: right, y: inflow.end.top }], [tip, Point { x: right, y: bottom }])
}

fn between(upper: [Point], lower: [Point]) -> Text { "M{along(upper)}L{along(lower.reversed())}Z" }

// Each curve leaves one point level, and meets the next one level.
fn along(points: [Point]) -> Text {
  var path = at(points[0].x, points[0].y)
  for i in 1..points.size {
    (from, to) = (points[i - 1], points[i])
    middle = (from.x + to.x) / 2.0
    path.add("C{at(middle, from.y)} {at(middle, to.y)} {at(to.x, to.y)}")
  }

  path
}

fn at(x: F64, y: F64) -> Text { "{x.to_fixed(1)},{y.to_fixed(1)}" }
