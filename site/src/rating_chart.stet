// A line through an athlete's ratings. Positions are percentages, so the chart can stretch to any
// width while its dots and labels keep their shape.
import ../../share/colors { Color }

data Point { x: Int, y: Int, rating: Int }

pub view RatingChart(ratings: List<Int>, color: Color) {
  live points = plot(ratings)

  <div
    class="chart"
    style.--crew={color.shade}
    role="img"
    aria-label="Ratings: {ratings.map(it => "{it}").join(", ")}"
  >
    <svg>
      for i in 1..@points.size {
        (from, to) = (@points[i - 1], @points[i])
        <line x1="{from.x}%" y1="{from.y}%" x2="{to.x}%" y2="{to.y}%"/>
      }
      for i, point in @points key i {
        <circle cx="{point.x}%" cy="{point.y}%" r="4"/>
        if is_labeled(@points, i) {
          <text x="{point.x}%" y="{point.y}%" dy="-10">"{point.rating}"</text>
        }
      }
    </svg>
  </div>
}

// The highest rating is at the top, and the lowest at the bottom.
fn plot(ratings: [Int]) -> List<Point> {
  (some(low), some(high)) = (ratings.min(), ratings.max()) else return []
  List.filled_by(ratings.size, i => Point {
    x: 100 * i / max(1, ratings.size - 1),
    y: 100 * (high - ratings[i]) / max(1, high - low),
    rating: ratings[i],
  })
}

// A long career only has room for some labels, which always include the latest.
fn is_labeled(points: [Point], index: Int) -> Bool {
  (points.size - 1 - index) % points.size.ceil_div(8) == 0
}
