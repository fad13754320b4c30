// The mountains, in the order that they're played: their ground, their orders and their goals.
import ./curve
import ./rig { Liters }
import ./run { Order }
import ./track

// The player shapes the track by this many posts, evenly spaced between the two stations.
pub const post_count = 7

// In decimeters above the valley station.
pub type Height = Int where -999 <= it <= 999

// How far a post can be moved, and where it begins.
pub data Post { low: Height, start: Height, high: Height } where low <= start <= high

// The most that a delivery can use of each, and still earn its star.
pub data Goals { liters: Int, seconds: Int, francs: Int }

// The piano that a hotel has ordered. Each one is drawn as an upright or as a grand.
pub data Piano { name: Text, shape: PianoShape }

pub type PianoShape = upright | grand

pub data Site {
  title: Text,
  brief: Text,
  // The ground's height under each station and each post, and halfway between them.
  ground: [Height; 17],
  posts: [Post; post_count],
  piano: Piano,
  order: Order,
  tank: Liters,
  most_trips: Size,
  goals: Goals,
}

pub type Mountain = meadow | lake | gorge | whaleback | knuckle | staircase

pub fn Mountain.site(self) -> Site {
  match self {
    :meadow => meadow
    :lake => lake
    :gorge => gorge
    :whaleback => whaleback
    :knuckle => knuckle
    :staircase => staircase
  }
}

pub fn Mountain.next(self) -> Mountain? { Mountain.all.get(Int(self) + 1) }

pub fn meters(height: Int) -> F64 { F64(height) / 10.0 }

// How far a post is from the valley station, in meters on the map.
pub fn post_x(index: Int) -> F64 { track.width * F64(index + 1) / F64(post_count + 1) }

pub fn Site.summit(self) -> Height { @ground[16] }

// The ground's height in meters, at `share` of the way from the valley to the summit.
pub fn Site.ground_at(self, share: F64) -> F64 {
  curve.height_at(@ground.map(height => meters(height)), share)
}

fn post(low: Height, start: Height, high: Height) -> Post { Post { low, start, high } }

const meadow = Site {
  title: "Cowbell Meadow",
  brief: "There's no motor: fill the upper car with just enough water to haul it up, and release the brake.",
  ground: [0, 17, 38, 58, 75, 92, 112, 133, 150, 167, 188, 208, 225, 242, 262, 283, 300],
  posts: [
    post(-10, 37, 110), post(10, 75, 150), post(40, 113, 190), post(80, 150, 230),
    post(120, 188, 270), post(160, 225, 300), post(190, 262, 320),
  ],
  piano: Piano { name: "cottage upright", shape: :upright },
  order: Order { piano_kg: 200, speed_limit: 350 },
  tank: 500,
  most_trips: 1,
  goals: Goals { liters: 320, seconds: 30, francs: 800 },
}

const lake = Site {
  title: "Mirror Lake",
  brief: "The tank starts on a cliff and the piano on the flat. Then they trade places.",
  ground: [0, -22, -38, -36, -20, 8, 34, 56, 82, 110, 142, 178, 218, 260, 304, 346, 380],
  posts: [
    post(5, 12, 80), post(10, 28, 100), post(0, 52, 140), post(30, 88, 190),
    post(80, 144, 240), post(150, 218, 300), post(240, 302, 360),
  ],
  piano: Piano { name: "parlor upright", shape: :upright },
  order: Order { piano_kg: 280, speed_limit: 300 },
  tank: 700,
  most_trips: 1,
  goals: Goals { liters: 520, seconds: 11, francs: 650 },
}

const gorge = Site {
  title: "Devil's Gorge",
  brief: "Tall trestles are dear. Let the track sag, and the cars will have to swing through.",
  ground: [0, 28, 56, 80, 96, 88, 40, -20, -32, 20, 130, 222, 268, 298, 322, 342, 360],
  posts: [
    post(10, 54, 110), post(45, 98, 160), post(40, 138, 200), post(40, 180, 230),
    post(110, 226, 280), post(210, 272, 320), post(270, 319, 360),
  ],
  piano: Piano { name: "baby grand", shape: :grand },
  order: Order { piano_kg: 360, speed_limit: 250 },
  tank: 1500,
  most_trips: 2,
  goals: Goals { liters: 720, seconds: 25, francs: 1100 },
}

const whaleback = Site {
  title: "The Whaleback",
  brief: "It takes a flood to get off this flat top. Be rid of it before the steep part, or dig.",
  ground: [0, 30, 60, 89, 117, 144, 169, 192, 214, 234, 252, 269, 285, 300, 314, 327, 340],
  posts: [
    post(10, 60, 110), post(65, 117, 170), post(115, 169, 220), post(160, 214, 270),
    post(200, 252, 300), post(235, 285, 330), post(270, 314, 350),
  ],
  piano: Piano { name: "player piano", shape: :upright },
  order: Order { piano_kg: 340, speed_limit: 300 },
  tank: 2400,
  most_trips: 2,
  goals: Goals { liters: 800, seconds: 25, francs: 2400 },
}

const knuckle = Site {
  title: "Granite Knuckle",
  brief: "Granite can't be dug. While the piano climbs it, the tank needs a steep drop of its own.",
  ground: [0, 12, 30, 76, 128, 156, 166, 172, 186, 208, 234, 260, 286, 311, 335, 358, 380],
  posts: [
    post(20, 32, 90), post(130, 130, 180), post(168, 168, 220), post(120, 186, 250),
    post(150, 234, 290), post(190, 286, 340), post(260, 335, 380),
  ],
  piano: Piano { name: "salon grand", shape: :grand },
  order: Order { piano_kg: 420, speed_limit: 250 },
  tank: 800,
  most_trips: 2,
  goals: Goals { liters: 560, seconds: 28, francs: 1200 },
}

const staircase = Site {
  title: "Giant's Stairs",
  brief: "The concert is tonight. Pair every riser under the piano with one under the tank.",
  ground: [0, 36, 78, 92, 98, 140, 196, 212, 218, 256, 306, 320, 326, 352, 388, 406, 420],
  posts: [
    post(45, 78, 120), post(70, 98, 160), post(160, 196, 240), post(185, 218, 280),
    post(270, 306, 350), post(295, 326, 380), post(355, 388, 420),
  ],
  piano: Piano { name: "concert grand", shape: :grand },
  order: Order { piano_kg: 550, speed_limit: 200 },
  tank: 1800,
  most_trips: 3,
  goals: Goals { liters: 1300, seconds: 25, francs: 1000 },
}
