// Where things are in the picture of the block, which is seen from above its first row.
import ../rules/block { Vine, bay_count, row_count }

pub const width = 920.0
pub const height = 570.0

pub data Point { x: F64, y: F64 }

// A place on the ground, which may be between vines.
pub data Spot { row: F64, bay: F64 }

pub fn spot_of(vine: Vine) -> Spot { Spot { row: F64(vine.row), bay: F64(vine.bay) } }

// The sampler stands in the lane in front of her vine.
pub const lane_offset = 0.22

pub fn lane_at(vine: Vine) -> Spot {
  Spot { row: F64(vine.row) - lane_offset, bay: F64(vine.bay) }
}

pub fn Spot.point(self) -> Point {
  Point { x: 95.0 + @bay * 54.0 + @row * 19.0, y: 485.0 - @row * 39.0 - rise(@bay) }
}

// The hill is flat at its foot and at its top.
fn rise(bay: F64) -> F64 {
  along = (bay / F64(bay_count - 1)).clamp(0.0, 1.0)
  100.0 * along * along * (3.0 - 2.0 * along)
}

pub fn Spot.transform(self) -> Text { "translate({@point().text()})" }

pub fn Point.text(self) -> Text { "{@x.to_fixed(1)},{@y.to_fixed(1)}" }

pub fn points_text(spots: [Spot]) -> Text { spots.map(spot => spot.point().text()).join(" ") }

// The ground along a row, from one headland to the other.
pub fn contour(row: F64) -> List<Spot> {
  List.filled_by(bay_count + 2, i => Spot { row, bay: F64(i - 1) })
}

// The outline of all the vines that are at least `inset` from the edge. It runs between their
// crowns.
pub fn ring(inset: Int) -> List<Spot> {
  bays = List.filled_by(bay_count + 1 - 2 * inset, i => F64(inset + i) - 0.6)
  (near, far) = (F64(inset) - 0.28, F64(row_count - inset) - 0.28)
  bays.map(bay => Spot { row: near, bay }) + bays.reversed().map(bay => Spot { row: far, bay })
}

// Every vine that's passed between the stops. Each leg goes along its row, and then across.
pub fn route_through(stops: [Vine]) -> List<Vine> {
  var here = stops.first() else return []
  var passed: List<Vine> = [here]
  for stop in stops {
    while here != stop {
      if here.bay != stop.bay {
        here.bay += (stop.bay - here.bay).clamp(-1, 1)
      } else {
        here.row += (stop.row - here.row).clamp(-1, 1)
      }

      passed.push(here)
    }
  }

  passed
}

// Moves at most `stride` toward `goal`, by the same way as `route_through`.
pub fn Spot.step_toward(self, goal: Spot, stride: F64) -> Spot {
  if @bay != goal.bay {
    return Spot { ..self, bay: goal.bay.clamp(@bay - stride, @bay + stride) }
  }

  Spot { ..self, row: goal.row.clamp(@row - stride, @row + stride) }
}

test "a route goes along the row and then across" {
  route = route_through([block.gate, Vine { row: 1, bay: 2 }, Vine { row: 0, bay: 1 }])
  expect route.map(vine => (vine.row, vine.bay)) == [(0, 0), (0, 1), (0, 2), (1, 2), (1, 1), (0, 1)]
}
