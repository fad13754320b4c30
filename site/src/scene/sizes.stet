// How large the splashes' labels, the sign at the end of a run and a post's mark are. The picture
// shrinks with the window, so on a phone they take up more of it.
import ./area { Area }
import ./drawing { Spot }

const least_type_pixels = 10

// In any narrower window, the picture would have no room for type of that size.
const narrowest_window = 280

// The most that the page leaves beside a picture that fills the window's width, in pixels.
const page_margins = 32

// The rest are in the picture's units, at a desk. A label has room for four digits and its outline.
const label_type = 17
const label_width = 82.0
const label_height = 24.0

// signs.stet draws the sign by these. Half of its outline lies outside it, on every side.
pub const sign_type = 18.0
pub const sign_width = 88.0
pub const sign_height = 30.0
pub const sign_outline = 2.0

// This is for a mark's outline, on both sides together.
const mark_margin = 4.0

// What the window and the survey make of the picture. `type_size` is that of the labels.
pub data Layout { type_size: Int = label_type, has_strips: Bool = false }

// The type that's at least 10 pixels high, if the picture fills a window this wide.
pub fn type_size(window_width: Int) -> Int {
  claim never panics

  picture_pixels = max(window_width, narrowest_window) - page_margins
  max(label_type, (least_type_pixels * drawing.width.to_int_clamped()).ceil_div(picture_pixels))
}

// How many times larger than at a desk a label is drawn.
pub fn Layout.label_scale(self) -> F64 { F64(@type_size) / F64(label_type) }

// The sign grows only once the labels' type has outgrown its own.
pub fn Layout.sign_scale(self) -> F64 { max(1.0, F64(@type_size) / sign_type) }

// The side of the square that a post's number is written in.
pub fn Layout.mark_size(self) -> F64 { 1.6 * F64(@type_size) }

pub fn Layout.label_at(self, middle: Spot) -> Area {
  Area { middle, width: label_width * @label_scale(), height: label_height * @label_scale() }
}

pub fn Layout.sign_at(self, middle: Spot) -> Area {
  (width, height) = (sign_width + sign_outline, sign_height + sign_outline)
  Area { middle, width: width * @sign_scale(), height: height * @sign_scale() }
}

pub fn Layout.mark_at(self, middle: Spot) -> Area {
  Area { middle, width: @mark_size() + mark_margin, height: @mark_size() + mark_margin }
}
