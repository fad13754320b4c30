// What each setting of one control would do, as stretches of settings that end the same way.
import ./control { Control }
import ./mountain { Site }
import ./plan { Plan }
import ./run { Outcome }
import ./sweep { Ending, Sweep }

// Both ends are included.
pub data Stretch { from: Int, to: Int, outcome: Outcome }

pub data Strip { control: Control, stretches: List<Stretch> }

pub spec fn Strip.is_true_of(self, plan: Plan, site: Site) -> Bool {
  covers(@stretches, @control.low(site), @control.high(site)) and every stretch in @stretches {
    every setting in stretch.from..=stretch.to {
      sweep.ending_at(plan, site, @control, setting).outcome == stretch.outcome
    }
  }
}

// The stretches go from one limit to the other without a gap, and no range is cut in two.
spec fn covers(stretches: [Stretch], low: Int, high: Int) -> Bool {
  stretches.size > 0
    and stretches[0].from == low
    and stretches[stretches.size - 1].to == high
    and (every stretch in stretches { low <= stretch.from <= stretch.to <= high })
    and every i in 1..stretches.size {
      stretches[i].from == stretches[i - 1].to + 1
        and stretches[i].outcome != stretches[i - 1].outcome
    }
}

pub fn Strip.new(swept: Sweep, site: Site) -> Strip {
  claim result.control == swept.control
  claim every plan: Plan {
    if swept.is_true_of(plan, site) { result.is_true_of(plan, site) }
  }

  Strip { control: swept.control, stretches: gather(swept.endings, swept.control.low(site)) }
}

// The first ending is that of the setting `low`.
fn gather(endings: [Ending], low: Int) -> List<Stretch> {
  claim endings.is_empty() or covers(result, low, low + endings.size - 1)
  claim every stretch in result { stretch.agrees_with(endings, low) }

  var stretches = List<Stretch>()
  for i, ending in endings {
    if stretches.last()?.outcome == ending.outcome {
      stretches[stretches.size - 1].to = low + i
    } else {
      stretches.push(Stretch { from: low + i, to: low + i, outcome: ending.outcome })
    }
  }

  stretches
}

spec fn Stretch.agrees_with(self, endings: [Ending], low: Int) -> Bool {
  every setting in @from..=@to { endings.get(setting - low)?.outcome == @outcome }
}

pub fn Strip.delivering(self) -> List<Stretch> { @stretches.filter(it => it.outcome == :delivered) }
