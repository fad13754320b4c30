// A moment of the journey that the player is asking about. The picture shows where both cars would
// be then, and the graphs give its figures.
import ../rules/mountain
import ../rules/plan { PostIndex }
import ../rules/track { Step }
import ./workshop

var pointed: Step? = none

// The post that the keyboard has reached or moved.
var keyed_post: PostIndex? = none

// Whether the last thing pressed was Tab. A click, a tap or a return to the window can also give a
// post the focus, and those ask nothing.
var is_tabbing = false

// A post asks about the moment that the piano passes it, which shows where the tank is then.
fn passing(post: PostIndex) -> Step { workshop.track.step_at(mountain.post_x(post)) }

pub live step: Step? = match workshop.grip?.handle {
  some(:post(i)) => passing(i)
  some(:trip(i)) => workshop.shown.trips[i].step()
  none => @pointed else @keyed_post.map(post => passing(post))
}

// The moment that the graphs' figures are for.
pub live reading: Step = @step else workshop.frame.rig.piano_at

pub fn point_at(target: Step?) { @pointed = target }

pub fn key_to(post: PostIndex?) { @keyed_post = post }

pub fn set_tabbing(is_tab: Bool) { @is_tabbing = is_tab }

pub fn focus_on(post: PostIndex) {
  if @is_tabbing { @keyed_post = post }
}
