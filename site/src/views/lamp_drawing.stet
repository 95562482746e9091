// A lamp's path during one stretch, over the sitters as they are when it begins.
import ../picture/silhouette { silhouette }
import ../picture/skeleton { skeleton_of }
import ../plan/frame { Point, floor_level, height, points_text, width }
import ../plan/lamp { Lamp }
import ../plan/sitter { Stance }
import ../plan/ticks { Span }

// Leaves room for the arrow, wherever the path ends.
const margin = 20.0

const ring_radius = 12.0
const arrow_radius = 18.0

// From the ring's middle to the arrow's. The ring's line takes more of the gap in a small drawing.
const clearance = ring_radius + arrow_radius + 14.0

// No part of a sitter is farther than this from their hips.
const arm_span = 200.0

pub view LampDrawing(label: Str, lamp: Lamp, stretch: Span, stances: [Stance]) {
  legs = lamp.legs(stretch)
  way = legs.flat_map(leg => leg.points)
  arrow = arrow_for(way)

  // The drawing takes in the frame, and whatever is outside it.
  hips = stances.map(stance => skeleton_of(stance).hips)
  hands = hips.flat_map(at => [-arm_span, arm_span].map(by => at + Point(by, 0.0)))
  (low, high) = bounds(way + hands + [arrow?.middle else way[0]])

  <svg role="img" aria-label={label} viewBox="{low.x} {low.y} {high.x - low.x} {high.y - low.y}">
    <path
      class="edges"
      d="M0 0H{width}V{height}H0ZM0 {floor_level}H{width}M{width / 2} 0V{height}"
    />
    for row, stance in stances key row { <path class="outline" d={silhouette(stance)}/> }
    for i, leg in legs key i {
      <polyline class="leg-{leg.glow.name}" points={points_text(leg.points)}/>
    }
    <circle class="start-{legs[0].glow.name}" cx={way[0].x} cy={way[0].y} r={ring_radius}/>
    if arrow is some(head) {
      <polygon class="arrow" points={points_text(head.corners())}/>
    }
  </svg>
}

fn bounds(points: [Point]) -> (Point, Point) {
  var low = Point(0.0, 0.0), high = Point(F64(width), F64(height))
  for point in points {
    low = Point(min(low.x, point.x), min(low.y, point.y))
    high = Point(max(high.x, point.x), max(high.y, point.y))
  }

  (low - Point(margin, margin), high + Point(margin, margin))
}

// `heading` is one pixel long.
data Arrow { middle: Point, heading: Point }

// It's on the end of the way, or if that's by the ring, where the way comes in to it. A lamp that's
// held still has none.
fn arrow_for(way: [Point]) -> Arrow? {
  (start, end) = (try way.first(), try way.last())
  last_step = end - try way.last_where(point => (end - point).length() > 0.5)
  on_end = Arrow { middle: end, heading: last_step / last_step.length() }

  // A way that never gets clear of the ring has its arrow just beyond.
  clear = way.find_last_where(point => (point - start).length() >= clearance)
    else return on_end.slid_clear(start, 1.0)
  if clear == way.size - 1 { return on_end }

  step = way[clear + 1] - way[clear]
  Arrow { middle: way[clear + 1], heading: step / step.length() }.slid_clear(start, -1.0)
}

// Slides an arrow that's too near the ring along its own line, ahead for 1 and back for -1.
fn Arrow.slid_clear(self, ring: Point, sign: F64) -> Arrow {
  (along, aside) = ((ring - @middle).dot(@heading), (ring - @middle).cross(@heading))
  half_chord = (clearance * clearance - aside * aside).sqrt()
  Arrow { ..self, middle: @middle + @heading * (along + sign * half_chord) }
}

fn Arrow.corners(self) -> List<Point> {
  ahead = @heading * arrow_radius
  aside = Point(-ahead.y, ahead.x) * 0.7
  [@middle + ahead, @middle - ahead * 0.7 + aside, @middle - ahead * 0.7 - aside]
}
