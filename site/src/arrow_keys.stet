// How far an arrow key moves something, where up and right are positive. The page doesn't scroll.
pub fn nudge(event: KeyEvent) -> Int? {
  // A key with Alt, Ctrl or Meta is the browser's, and moves nothing.
  claim if event.alt or event.ctrl or event.meta { result is none }

  if event.alt or event.ctrl or event.meta { return none }
  direction = match event.key {
    "ArrowUp" | "ArrowRight" => 1
    "ArrowDown" | "ArrowLeft" => -1
    else => return none
  }

  event.prevent_default()
  if event.shift { direction * 10 } else { direction }
}
