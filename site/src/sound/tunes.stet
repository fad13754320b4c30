// Each mountain has a tune that's pinned along its track, like the barrel of a music box. So the
// piano plays as fast as it travels.
import ../rules/mountain { Mountain }
import ../rules/run { Outcome }
import ../rules/track { steps }

// Every note and every rest, which is "-", lasts as long as the others.
fn tune(on: Mountain) -> Str {
  match on {
    // Grieg, Morning Mood.
    :meadow => "G5 E5 D5 C5 D5 E5 G5 E5 D5 C5 D5 E5 G5 E5 G5 A5 E5 A5 G5 E5 D5 C5 -"
    // Tchaikovsky, Swan Lake.
    :lake => "E5 - - - A4 B4 C5 D5 E5 - - C5 E5 - - C5 E5 - - A4 C5 A4 F4 C5 A4"
    // Grieg, In the Hall of the Mountain King.
    :gorge => "A3 B3 C4 D4 E4 C4 E4 - D#4 B3 D#4 - D4 A#3 D4 - A3 B3 C4 D4 E4 C4 E4 A4 G4 E4 C4 E4"
    // Joplin, The Entertainer.
    :whaleback => "D4 D#4 E4 C5 - E4 C5 - E4 C5 - - - - - C5 D5 D#5 E5 C5 D5 E5 - B4 D5 - C5"
    // Beethoven, Für Elise.
    :knuckle => "E5 D#5 E5 D#5 E5 B4 D5 C5 A4 - - C4 E4 A4 B4 - - E4 G#4 B4 C5 -"
    // Beethoven, Ode to Joy.
    :staircase => "E4 E4 F4 G4 G4 F4 E4 D4 C4 C4 D4 E4 E4 D4 D4 - E4 E4 F4 G4 G4 F4 E4 D4 C4 C4 D4"
  }
}

table ending(outcome: Outcome) -> Str {
  :delivered => "C3 G3 C4 E4 G4 C5 E5 G5 C6"
  :stalled   => "G3 - - F#3 - - F3 - - E3"
  :crashed   => "C2 C#2 F#2 B5 G2 A#4 C#3 F5 D3"
}

// The pitches that are struck as the piano leaves each step from `from` up to `to`.
pub fn struck_between(on: Mountain, from: Int, to: Int) -> List<F64> {
  beats = read(tune(on))
  var pitches = List<F64>()
  for index, beat in beats {
    if from <= index * steps / beats.size < to and beat is some(pitch) { pitches.push(pitch) }
  }

  pitches
}

pub fn flourish(outcome: Outcome) -> List<F64?> { read(ending(outcome)) }

fn read(score: Str) -> List<F64?> { score.split(' ').list().map(note => hertz(note)) }

// Reads a note such as "F#4". A rest has no pitch.
fn hertz(note: Str) -> F64? {
  semitone = try "C.D.EF.G.A.B".bytes.find(note[0])
  octave = try note[note.size - 1..].to_int()
  from_concert_a = (octave - 4) * 12 + semitone - 9 + (if note.has('#') { 1 } else { 0 })
  440.0 * (F64(from_concert_a) / 12.0).exp2()
}
