pub type WindowWidth = Int where 280 <= it <= 1280

test "where the picture fills the window's width, as on a phone, the type is at least 10 pixels" (
  width: WindowWidth,
) {
  expect type_size(width) * (width - 32) >= 10 * 1200 and type_size(1280) == 17
}
