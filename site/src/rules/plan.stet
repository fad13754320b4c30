// All that the player decides: the posts' heights, the water and the trips.
import json { Json }
import ./curve
import ./mountain { Height, Site, post_count }
import ./rig { Liters, Place, Trip, first_place, last_place }
import ./run { Finite, Run }
import ./track { Track }

// These are for each square meter between the track and the ground, seen from the side.
const trestle_francs = 4.0
const cutting_francs = 10.0

pub type PostIndex = Int where 0 <= it < post_count

pub data Plan { heights: [Height; post_count], liters: Liters, trips: List<Trip> }
pub Plan is Json

// The numbers here may be anything, since they come straight from the pointer and the fields.
pub type Change =
  | move_post(post: PostIndex, height: Int)
  | fill(liters: Int)
  | add_trip
  | move_trip(trip: Size, place: Int)
  | set_trip(trip: Size, liters: Int)
  | remove_trip(trip: Size)

// The plan that a mountain begins with. Its water only matches the piano, so it never delivers.
pub fn Plan.first(site: Site) -> Plan {
  claim result.fits(site)

  var heights: [Height; post_count] = [0; post_count]
  for i, post in site.posts { heights[i] = post.start }
  Plan { heights, liters: site.order.piano_kg.clamp(0, site.tank), trips: [] }
}

pub fn Plan.fits(self, site: Site) -> Bool {
  // The claims on changes, links and attempts all rest on this, so it has a claim of its own.
  spec has_stray_post = any i, post in site.posts {
    @heights[i] < post.low or @heights[i] > post.high
  }

  spec overfills = @liters > site.tank or any trip in @trips { trip.liters > site.tank }
  claim result == not (has_stray_post or overfills or @trips.size > site.most_trips)

  post_count.all_below(i => site.posts[i].low <= @heights[i] <= site.posts[i].high)
    and @liters <= site.tank
    and @trips.size <= site.most_trips
    and @trips.all(trip => trip.liters <= site.tank)
}

// Makes as much of the change as the site allows.
pub fn Plan.apply(edit self, change: Change, site: Site) {
  claim if (old self).fits(site) { @fits(site) }

  match change {
    :move_post(i, height) => @heights[i] = height.clamp(site.posts[i].low, site.posts[i].high)
    :fill(liters) => @liters = liters.clamp(0, site.tank)
    :add_trip if @trips.size < site.most_trips => {
      @trips.push(Trip { place: free_place(@trips), liters: site.tank / 10 })
    }
    :move_trip(i, place) if i < @trips.size =>
      @trips[i].place = place.clamp(first_place, last_place)
    :set_trip(i, liters) if i < @trips.size => @trips[i].liters = liters.clamp(0, site.tank)
    :remove_trip(i) if i < @trips.size => _ = @trips.remove(i)
    else => return
  }
}

// A place where a new trip won't hide one that's already there.
fn free_place(trips: [Trip]) -> Place {
  // A trip can be near only one of these, so it takes three to block them all. No mountain allows
  // a fourth, so the last resort of 90 is never reached.
  places: List<Place> = [50, 75, 25]
  places.first_where(place => trips.all(trip => (Int(trip.place) - place).abs() > 8)) else 90
}

fn Plan.profile(self, site: Site) -> List<F64> {
  [0.0] + @heights.map(height => mountain.meters(height)) + [mountain.meters(site.summit())]
}

pub fn Plan.track(self, site: Site) -> Track { Track(@profile(site)) }

pub fn Plan.run(self, site: Site) -> Run { Run(@track(site), site.order, @liters, @trips) }

// What the trestles and the cuttings cost, measured in strips a meter wide.
pub fn Plan.francs(self, site: Site) -> Int {
  profile = @profile(site)
  var francs: Finite = 0.0
  for strip in 0..track.width.to_int_clamped() {
    share = (F64(strip) + 0.5) / track.width
    gap = curve.height_at(profile, share) - site.ground_at(share)
    francs += if gap > 0.0 { gap * trestle_francs } else { -gap * cutting_francs }
  }

  francs.round().to_int_clamped()
}
