// The mountain that's open, and the plan that's being made for it.
import ../rules/mountain { Mountain }
import ../rules/plan { Plan }
import ../rules/rig

pub var chosen = Mountain.meadow
pub var draft = Plan.first(Mountain.meadow.site())

pub live site = @chosen.site()
pub live track = @draft.track(@site)
pub live journey = rig.journey(@draft.liters, @draft.trips)

pub fn open(next: Mountain) {
  @chosen = next
  @draft = Plan.first(@site)
}
