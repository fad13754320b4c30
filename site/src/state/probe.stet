// A moment of the journey that the player is asking about. The picture shows where both cars would
// be then, and the graphs give its figures.
import ../rules/mountain
import ../rules/track { Step }
import ./workshop

var pointed: Step? = none

// Holding a post asks about the moment that the piano passes it, which shows where the tank is
// then.
pub live step: Step? = match workshop.grip?.handle {
  some(:post(i)) => workshop.track.step_at(mountain.post_x(i))
  some(:trip(i)) => workshop.draft.trips[i].step()
  none => @pointed
}

// The moment that the graphs' figures are for.
pub live reading: Step = @step else workshop.frame.rig.piano_at

pub fn point_at(target: Step?) { @pointed = target }
