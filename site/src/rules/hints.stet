// A way to deliver each piano, for a player who's stuck. hints.tests follows each to the letter.
import ./mountain { Mountain }

pub fn of(on: Mountain) -> Text {
  match on {
    :meadow => "Load 300 L. To be quick as well, lower every post by 1 m. "
      + "That's steeper where the tank starts, and flatter where the piano does."
    :lake => "Load 350 L. To go faster, load 500 L and dump it all after about 70 m."
    :gorge => "Lower the three middle posts by 8 m and the others by 2 m, and load 435 L. "
      + "Then see how much of that digging you can do without."
    :whaleback => "Lower every post by 3 m, load 750 L, and dump it all after about 61 m."
    :knuckle => "Hold a post on the granite to see where the tank is then. "
      + "Lower the fifth and sixth posts by 4 m to make it steep there, and load 495 L."
    :staircase => "Lower the fifth and seventh posts as far as they go, load 1300 L, "
      + "and dump it all after about 62 m. One notch either way matters."
  }
}
