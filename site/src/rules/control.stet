// The things that can be set in a plan, each by one whole number.
import ./mountain { Site, post_count }
import ./plan { Plan, PostIndex }
import ./rig { first_place, last_place }

// A new trip is set by its liters, and stands where "Add a trip" would put it.
pub type Control = load | trip_liters(Size) | trip_place(Size) | new_trip | post(PostIndex)

// A plan's controls, in the order that settles the foreman's ties.
pub fn all_of(plan: Plan, site: Site) -> List<Control> {
  claim every control: Control { result.has(control) == control.is_on(plan, site) }

  var controls: List<Control> = [:load]
  for i in 0..plan.trips.size {
    controls.push(:trip_liters(i))
    controls.push(:trip_place(i))
  }

  if plan.trips.size < site.most_trips { controls.push(:new_trip) }
  for i in 0..post_count { controls.push(:post(i)) }
  controls
}

pub spec fn Control.is_on(self, plan: Plan, site: Site) -> Bool {
  match self {
    :load | :post(_) => true
    :trip_liters(i) | :trip_place(i) => i < plan.trips.size
    :new_trip => plan.trips.size < site.most_trips
  }
}

pub fn Control.is_in_liters(self) -> Bool { self is :load | :trip_liters(_) | :new_trip }

pub fn Control.low(self, site: Site) -> Int {
  match self {
    :load | :trip_liters(_) | :new_trip => 0
    :trip_place(_) => first_place
    :post(i) => site.posts[i].low
  }
}

pub fn Control.high(self, site: Site) -> Int {
  match self {
    :load | :trip_liters(_) | :new_trip => site.tank
    :trip_place(_) => last_place
    :post(i) => site.posts[i].high
  }
}

pub fn Control.setting_in(self, plan: Plan) -> Int {
  match self {
    :load => plan.liters
    :trip_liters(i) => plan.trips[i].liters
    :trip_place(i) => plan.trips[i].place
    :new_trip => 0
    :post(i) => plan.heights[i]
  }
}

// The plan that the player would have after setting this, made by the very changes that they'd
// make.
pub fn Control.set(self, plan: Plan, site: Site, setting: Int) -> Plan {
  claim if plan.fits(site) { result.fits(site) }

  // Within its limits, the control gets just that setting.
  claim if @is_on(plan, site) and @low(site) <= setting <= @high(site) {
    if self == :new_trip {
      result.trips.size == plan.trips.size + 1 and result.trips[plan.trips.size].liters == setting
    } else {
      @setting_in(result) == setting
    }
  }

  var changed = copy plan
  match self {
    :load => changed.apply(:fill(setting), site)
    :trip_liters(i) => changed.apply(:set_trip(i, setting), site)
    :trip_place(i) => changed.apply(:move_trip(i, setting), site)
    :new_trip => {
      changed.apply(:add_trip, site)
      changed.apply(:set_trip(plan.trips.size, setting), site)
    }
    :post(i) => changed.apply(:move_post(i, setting), site)
  }

  changed
}

// Two plans that differ only in this control are the same plan at each of its settings.
pub proof fn forgets_old_setting(
  control: Control,
  one: Plan,
  other: Plan,
  site: Site,
  setting: Int,
) {
  require one.trips.size == other.trips.size
  require control.set(one, site, control.low(site)) == control.set(other, site, control.low(site))
  claim identical(control.set(one, site, setting), control.set(other, site, setting))
}

// The limits leave nothing out: a setting beyond one gives the same plan as that limit does.
pub proof fn limits_leave_nothing_out(control: Control, plan: Plan, site: Site, setting: Int) {
  spec (low, high) = (control.low(site), control.high(site))
  claim if setting < low {
    control.set(plan, site, setting) == control.set(plan, site, low)
  }

  claim if setting > high {
    control.set(plan, site, setting) == control.set(plan, site, high)
  }
}
