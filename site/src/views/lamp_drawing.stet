// A lamp's path during one stretch, over the sitters as they are when it begins.
import ../picture/silhouette { silhouette }
import ../picture/skeleton { skeleton_of }
import ../plan/frame { Point, floor_level, height, points_text, width }
import ../plan/lamp { Lamp }
import ../plan/sitter { Stance }
import ../plan/ticks { Span }

// Leaves room for the arrow, wherever the path ends.
const margin = 20.0

// No part of a sitter is farther than this from their hips.
const arm_span = 200.0

pub view LampDrawing(label: Str, lamp: Lamp, stretch: Span, stances: [Stance]) {
  legs = lamp.legs(stretch)
  way = legs.flat_map(leg => leg.points)

  // The drawing takes in the frame, and whatever is outside it.
  hips = stances.map(stance => skeleton_of(stance).hips)
  (low, high) =
    bounds(way + hips.flat_map(at => [-arm_span, arm_span].map(by => at + Point(by, 0.0))))

  <svg role="img" aria-label={label} viewBox="{low.x} {low.y} {high.x - low.x} {high.y - low.y}">
    <path
      class="edges"
      d="M0 0H{width}V{height}H0ZM0 {floor_level}H{width}M{width / 2} 0V{height}"
    />
    for row, stance in stances key row { <path class="outline" d={silhouette(stance)}/> }
    for i, leg in legs key i {
      <polyline class="leg-{leg.glow.name}" points={points_text(leg.points)}/>
    }
    <circle class="start-{legs[0].glow.name}" cx={way[0].x} cy={way[0].y} r="12"/>
    if arrowhead(way) is some(corners) { <polygon class="arrow" points={points_text(corners)}/> }
  </svg>
}

fn bounds(points: [Point]) -> (Point, Point) {
  var low = Point(0.0, 0.0), high = Point(F64(width), F64(height))
  for point in points {
    low = Point(min(low.x, point.x), min(low.y, point.y))
    high = Point(max(high.x, point.x), max(high.y, point.y))
  }

  (low - Point(margin, margin), high + Point(margin, margin))
}

// It's on the end of the way. A lamp that's held still has none.
fn arrowhead(way: [Point]) -> List<Point>? {
  end = try way.last()
  step = end - try way.last_where(point => (end - point).length() > 0.5)
  ahead = step * (18.0 / step.length())
  aside = Point(-ahead.y, ahead.x) * 0.7
  [end + ahead, end - ahead * 0.7 + aside, end - ahead * 0.7 - aside]
}
