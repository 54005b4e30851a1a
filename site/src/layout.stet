// Where things are drawn on the stage, in the units of its viewBox.
import math { pi }
import ./bite { Piece }
import ./grid { Spot }
import ./orders { Order }
import ./winding { Winding }

// windows.css has these two as --stage-ratio.
pub const width = 940.0
pub const height = 600.0
pub const link_length = 88.0
pub const bite_line = height / 2.0

const left_margin = 70.0
const row_height = link_length * (3.0).sqrt() / 2.0
const recoil = 22.0
const coil_scale = 0.34

pub data Point { x: F64, y: F64 }

// A sausage is drawn level and full size at the origin, and its pose puts it in its place.
pub data Pose { at: Point, degrees: F64 = 0.0, scale: F64 = 1.0 }

pub fn point_of(spot: Spot) -> Point {
  Point {
    x: left_margin + F64(spot.column) * link_length / 2.0,
    y: bite_line + F64(spot.row) * row_height,
  }
}

// This is less than halfway to the next row, so a drag along a strand doesn't catch the pegs beside
// it.
pub const drag_reach = row_height * 0.49

// A tap can be further off, since the pegs are small on a phone.
pub const tap_reach = link_length * 0.7

// The nearest peg to a point, if it's within reach.
pub fn peg_near(pegs: [Spot], point: Point, reach: F64) -> Spot? {
  pegs
    .filter(peg => distance(point_of(peg), point) < reach)
    .min_by(peg => distance(point_of(peg), point))
}

pub fn distance(a: Point, b: Point) -> F64 { (a.x - b.x).hypot(a.y - b.y) }

// A pose for every sausage of the string, in order.
pub fn wound_poses(wound: Winding) -> List<Pose> {
  laid = List.filled_by(wound.laid_count(), i => pose_between(wound.joints[i], wound.joints[i + 1]))
  laid + coil_poses(point_of(wound.tip()), wound.coiled_count())
}

// Once the string is severed, the pieces spring back from the line.
pub fn recoiled(pose: Pose) -> Pose {
  away = if pose.at.y < bite_line { -recoil } else { recoil }
  Pose { ..pose, at: Point { x: pose.at.x, y: pose.at.y + away } }
}

pub fn pose_between(from: Spot, to: Spot) -> Pose {
  (a, b) = (point_of(from), point_of(to))
  Pose {
    at: Point { x: (a.x + b.x) / 2.0, y: (a.y + b.y) / 2.0 },
    degrees: upright((b.y - a.y).atan2(b.x - a.x)),
  }
}

// Small sausages spiral outward from the peg, end to end.
fn coil_poses(center: Point, count: Int) -> List<Pose> {
  var poses = List<Pose>(), angle = -pi / 2.0
  for _ in 0..count {
    radius = 29.0 + 1.5 * angle
    poses.push(Pose {
      at: Point { x: center.x + radius * angle.cos(), y: center.y + radius * angle.sin() },
      degrees: upright(angle + pi / 2.0),
      scale: coil_scale,
    })

    angle += link_length * coil_scale / radius
  }

  poses
}

// A sausage is the same at both ends, so it never has to be turned more than a quarter of the way
// round. That keeps its shine on top, and stops it spinning as it moves.
fn upright(radians: F64) -> F64 {
  half_turns = radians / pi
  (half_turns - half_turns.round()) * 180.0
}

// The strip of the counter that one straightened piece lies in. `scale` is its sausages'.
pub data CounterRow { left: F64, y: F64, width: F64, scale: F64 }

const counter_left = 30.0
const counter_width = 676.0
const counter_gap = 10.0
const counter_row_height = 78.0
const most_rows = 7
const room_for_length = 66.0
const room_for_buyer = 84.0

fn scale_to_fit(length: Int, row_width: F64) -> F64 {
  min(1.0, (row_width - room_for_length - room_for_buyer) / (F64(length) * link_length))
}

// The pieces go down the counter in the string's order. They're drawn at the one scale that a win
// has, so that their lengths can be compared. A piece that's too long for that shrinks alone.
pub fn counter_rows(pieces: [Piece], orders: [Order]) -> List<CounterRow> {
  if pieces.is_empty() { return [] }
  winning_scale = scale_to_fit(orders.map(order => order.length).max() else 1, counter_width)
  columns = pieces.size.ceil_div(most_rows)
  rows = pieces.size.ceil_div(columns)
  row_width = (counter_width + counter_gap) / F64(columns) - counter_gap
  List.filled_by(pieces.size, i => CounterRow {
    left: counter_left + F64(i / rows) * (row_width + counter_gap),
    y: bite_line + (F64(i % rows) - F64(rows - 1) / 2.0) * counter_row_height,
    width: row_width,
    scale: min(winning_scale, scale_to_fit(pieces[i].links.size, row_width)),
  })
}

// A pose for every sausage, once the pieces have been laid on the counter.
pub fn straightened_poses(pieces: [Piece], orders: [Order]) -> List<Pose> {
  var poses = List<Pose>()
  for i, row in counter_rows(pieces, orders) {
    for link in 0..pieces[i].links.size {
      x = row.left + room_for_length + (F64(link) + 0.5) * link_length * row.scale
      poses.push(Pose { at: Point { x, y: row.y }, scale: row.scale })
    }
  }

  poses
}
