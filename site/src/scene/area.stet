// Rectangles in the picture, and the search for a place where one covers no other.
import ./drawing { Spot }

pub data Area { middle: Spot, width: F64, height: F64 }

pub fn Area.overlaps(self, other: Area) -> Bool {
  (@middle.x - other.middle.x).abs() * 2.0 < @width + other.width
    and (@middle.y - other.middle.y).abs() * 2.0 < @height + other.height
}

pub fn Area.is_in_picture(self) -> Bool {
  @width / 2.0 <= @middle.x <= drawing.width - @width / 2.0
    and @height / 2.0 <= @middle.y <= drawing.height - @height / 2.0
}

// The places that a search tries. Each pair has the first and the last, counted rightward and
// downward from where the search begins.
pub data Grid {
  columns: (Int, Int),
  rows: (Int, Int),
  column_width: F64,
  row_height: F64,
  scale: F64 = 1.0,
}

// A copy of `origin` at each of the grid's places.
pub fn Grid.around(self, origin: Area) -> List<Area> {
  var areas = List<Area>()
  for column in @columns.0..=@columns.1 {
    for row in @rows.0..=@rows.1 {
      (x, y) = (F64(column) * @column_width * @scale, F64(row) * @row_height * @scale)
      areas.push(Area { ..origin, middle: origin.middle.plus(x, y) })
    }
  }

  areas
}

pub fn nearest_free(tried: [Area], wanted: Spot, taken: [Area]) -> Area? {
  free = tried.filter(area => area.is_in_picture() and not taken.any(it => it.overlaps(area)))
  free.min_by(it => it.middle.distance_to(wanted))
}
