// What each setting of one control would do, as stretches of settings that end the same way.
import ./control { Control }
import ./mountain { Site }
import ./plan { Plan }
import ./run { Outcome }
import ./sweep { Sweep }

// Both ends are included.
pub data Stretch { from: Int, to: Int, outcome: Outcome }

pub data Strip { control: Control, stretches: List<Stretch> }

pub spec fn Strip.is_true_of(self, plan: Plan, site: Site) -> Bool {
  covers(@stretches, @control.low(site), @control.high(site)) and every stretch in @stretches {
    every setting in stretch.from..=stretch.to {
      sweep.ending_at(plan, site, @control, setting).outcome == stretch.outcome
    }
  }
}

// The stretches go from one limit to the other without a gap, and no range is cut in two.
spec fn covers(stretches: [Stretch], low: Int, high: Int) -> Bool {
  stretches.size > 0
    and stretches[0].from == low
    and stretches[stretches.size - 1].to == high
    and (every stretch in stretches { low <= stretch.from <= stretch.to <= high })
    and every i in 1..stretches.size {
      stretches[i].from == stretches[i - 1].to + 1
        and stretches[i].outcome != stretches[i - 1].outcome
    }
}

pub fn Strip.new(swept: Sweep, site: Site) -> Strip {
  claim result.control == swept.control
  claim every plan: Plan {
    if swept.is_true_of(plan, site) { result.is_true_of(plan, site) }
  }

  var stretches = List<Stretch>()
  for i, ending in swept.endings {
    setting = swept.control.low(site) + i
    if stretches.last()?.outcome == ending.outcome {
      stretches[stretches.size - 1].to = setting
    } else {
      stretches.push(Stretch { from: setting, to: setting, outcome: ending.outcome })
    }
  }

  Strip { control: swept.control, stretches }
}

pub fn Strip.delivering(self) -> List<Stretch> { @stretches.filter(it => it.outcome == :delivered) }
