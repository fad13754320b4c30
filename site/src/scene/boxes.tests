// Measures what the browser has drawn in the picture.
import test_tabs { BoundingBox, BrowserTab, css }
import ./drawing { Spot }

// Where each match is, in the picture's own units.
pub fn drawn(tab: BrowserTab, selector: Str) -> List<BoundingBox> {
  picture = tab.bounding_box(css(".scene"))
  scale = 1200.0 / picture.width
  tab.bounding_boxes(css(selector)).map(it => {
    (x, y) = ((it.x - picture.x) * scale, (it.y - picture.y) * scale)
    BoundingBox { x, y, width: it.width * scale, height: it.height * scale }
  })
}

pub fn middle_of(box: BoundingBox) -> Spot {
  Spot { x: box.x + box.width / 2.0, y: box.y + box.height / 2.0 }
}

// How many pixels high a piece of text's type is on the screen.
pub fn type_pixels(tab: BrowserTab, target: Str) -> F64 {
  size = tab.attribute(target, "font-size")?.to_float() else 0.0
  size * tab.bounding_box(css(".scene")).width / 1200.0
}

// Whether this is the box of a line between two spots, give or take the line's own width.
pub fn joins(box: BoundingBox, from: Spot, to: Spot) -> Bool {
  box.x.is_near(min(from.x, to.x), 2.0)
    and box.y.is_near(min(from.y, to.y), 2.0)
    and (box.x + box.width).is_near(max(from.x, to.x), 2.0)
    and (box.y + box.height).is_near(max(from.y, to.y), 2.0)
}

// Each match is whole in the picture, and hides neither another match nor any of `others`.
pub fn expect_in_the_clear(tab: BrowserTab, selector: Str, others: Str? = none) {
  boxes = drawn(tab, selector)
  avoided: List<BoundingBox> = others.map(it => drawn(tab, it)) else []
  for i, box in boxes {
    expect not (avoided + boxes[..i]).any(other => other.overlaps(box))
    expect 0.0 <= box.x <= 1200.0 - box.width and 0.0 <= box.y <= 640.0 - box.height
  }
}
