// The geometry of a hold's picture, worked out from the same features that the key asks about.
// The picture is about 100 units across, with the hold's middle at the origin.
import random
import ./collection { Hold }
import ./features { Feature }

pub type Point = (F64, F64)

pub data Sketch {
  rim: Text,
  scale: F64,
  tilt: F64,
  grip_y: F64,
  grip_reach: F64,
  thumb: Point?,
  bolt: Point?,
  screws: List<Point>,
}

// The corners of a rim, and where there's room inside it for the grip, the thumb and the holes.
data Frame {
  corners: List<Point>,
  rounding: F64,
  grip_y: F64,
  grip_reach: F64,
  thumb: Point,
  bolt: Point,
  screws: List<Point>,
}

pub fn of(hold: Hold) -> Sketch {
  var rng = random.new(Int(hold.seed))
  frame = frame_for(hold.feel.outline)
  corners = frame.corners.map(((x, y)) => (x * wobble(edit rng), y * wobble(edit rng)))
  Sketch {
    rim: rounded_path(corners, frame.rounding),
    scale: scale_for(hold.feel.bulk),
    tilt: rng.float() * 36.0 - 18.0,
    grip_y: frame.grip_y,
    grip_reach: frame.grip_reach * share_of_width(hold.feel.fingers),
    thumb: if hold.has(:pinch) { frame.thumb } else { none },
    bolt: if hold.has(:screws) { none } else { frame.bolt },
    screws: frame.screws.first_items(screw_count(hold.feel.fixing)),
  }
}

fn wobble(edit rng: random.Rng) -> F64 { 0.9 + rng.float() * 0.2 }

table scale_for(bulk: Feature) -> F64 {
  :small  => 0.52
  :medium => 0.76
  else    => 1.0
}

table share_of_width(fingers: Feature) -> F64 {
  :toe  => 0.35
  :two  => 0.5
  :four => 0.78
  else  => 1.0
}

table screw_count(fixing: Feature) -> Int {
  :screws => 2
  :both   => 1
  else    => 0
}

fn frame_for(outline: Feature) -> Frame {
  match outline {
    :long => Frame {
      corners: [
        (-53.0, -20.0), (0.0, -29.0), (53.0, -20.0), (49.0, 20.0), (0.0, 26.0), (-49.0, 20.0),
      ],
      rounding: 0.5,
      grip_y: -9.0,
      grip_reach: 37.0,
      thumb: (-34.0, 8.0),
      bolt: (0.0, 12.0),
      screws: [(24.0, 11.0), (-18.0, 12.0)],
    }
    :wedge => Frame {
      corners: [(-58.0, -35.0), (58.0, -35.0), (0.0, 54.0)],
      rounding: 0.24,
      grip_y: -17.0,
      grip_reach: 28.0,
      thumb: (-18.0, 4.0),
      bolt: (2.0, 7.0),
      screws: [(0.0, 25.0), (15.0, 3.0)],
    }
    :block => Frame {
      corners: [(-40.0, -35.0), (40.0, -35.0), (38.0, 35.0), (-38.0, 35.0)],
      rounding: 0.2,
      grip_y: -15.0,
      grip_reach: 29.0,
      thumb: (-25.0, 7.0),
      bolt: (0.0, 14.0),
      screws: [(20.0, 20.0), (-14.0, 21.0)],
    }
    else => Frame {
      corners: List.filled_by(7, i => (46.0 * (F64(i) * 0.9).cos(), 43.0 * (F64(i) * 0.9).sin())),
      rounding: 0.5,
      grip_y: -13.0,
      grip_reach: 28.0,
      thumb: (-24.0, 10.0),
      bolt: (0.0, 15.0),
      screws: [(19.0, 15.0), (-8.0, 23.0)],
    }
  }
}

// A closed path whose corners are cut by curves, each taking `rounding` of the sides beside it.
fn rounded_path(corners: [Point], rounding: F64) -> Text {
  var path = ""
  for i, corner in corners {
    start = toward(corner, corners[(i - 1).floor_mod(corners.size)], rounding)
    end = toward(corner, corners[(i + 1) % corners.size], rounding)
    path.add(if i == 0 { "M" } else { "L" })
    path.add("{written(start)}Q{written(corner)} {written(end)}")
  }

  path + "Z"
}

fn toward(from: Point, to: Point, share: F64) -> Point {
  (from.0 + (to.0 - from.0) * share, from.1 + (to.1 - from.1) * share)
}

fn written(point: Point) -> Text { "{point.0.to_fixed(1)},{point.1.to_fixed(1)}" }
