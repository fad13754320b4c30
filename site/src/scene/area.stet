// Rectangles in the picture.
import ./drawing { Spot }

pub data Area { middle: Spot, width: F64, height: F64 }

pub fn Area.overlaps(self, other: Area) -> Bool {
  (@middle.x - other.middle.x).abs() * 2.0 < @width + other.width
    and (@middle.y - other.middle.y).abs() * 2.0 < @height + other.height
}

pub fn Area.is_in_picture(self) -> Bool {
  @width / 2.0 <= @middle.x <= drawing.width - @width / 2.0
    and @height / 2.0 <= @middle.y <= drawing.height - @height / 2.0
}
