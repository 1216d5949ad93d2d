// The slower and stronger processes that a setting also has to pass on.
import ./process { Process }
import ./recording { Percent }

// The fitted process comes first, and every mix of a larger gain, lag and delay is there. The last
// has all three.
pub spec fn covers_margin(processes: [Process], fitted: Process, margin: F64) -> Bool {
  processes.size > 0
    and identical(processes[0], fitted)
    and is_variant(processes[processes.size - 1], fitted, margin, harshest)
    and every mix: Mix { has_variant(processes, fitted, margin, mix) }
}

data Mix { is_stronger: Bool, is_slower: Bool, is_later: Bool }

const harshest = Mix { is_stronger: true, is_slower: true, is_later: true }

spec fn has_variant(processes: [Process], fitted: Process, margin: F64, mix: Mix) -> Bool {
  any process in processes { is_variant(process, fitted, margin, mix) }
}

spec fn is_variant(process: Process, fitted: Process, margin: F64, mix: Mix) -> Bool {
  factor = 1.0 + margin / 100.0
  is_same(process.gain, if mix.is_stronger { fitted.gain * factor } else { fitted.gain })
    and is_same(process.lag, if mix.is_slower { fitted.lag * factor } else { fitted.lag })
    and is_same(process.interval, fitted.interval)
    and if mix.is_later {
      is_later_by(process.delay, fitted.delay, margin)
    } else {
      process.delay == fitted.delay
    }
}

// This holds for two NaNs too, so the claims need no exception for them.
spec fn is_same(a: F64, b: F64) -> Bool { a == b or identical(a, b) }

// It's longer by at least the margin, and any margin at all adds a sample.
spec fn is_later_by(longer: Size, delay: Size, margin: F64) -> Bool {
  F64(longer - delay) >= F64(delay) * margin / 100.0 and (longer > delay) == (margin > 0.0)
}

// Returns the fitted process, and then every combination of a larger gain, lag and delay.
pub fn of(fitted: Process, margin: Percent) -> List<Process> {
  claim covers_margin(result, fitted, margin)

  // None of them is an easier test than the model: not weaker, quicker or sooner.
  claim every process in result {
    not (process.gain.abs() < fitted.gain.abs() or process.lag.abs() < fitted.lag.abs())
      and process.delay >= fitted.delay
  }

  factor = 1.0 + margin / 100.0
  (gain, lag) = (fitted.gain * factor, fitted.lag * factor)
  delay = longer_delay(fitted.delay, margin)
  proof never_shrinks(fitted.gain, factor)
  proof never_shrinks(fitted.lag, factor)

  var processes: List<Process> = [fitted]
  if delay != fitted.delay {
    processes += processes.map(process => Process { ..process, delay })
  }

  prove every mix: Mix {
    mix.is_stronger or mix.is_slower or has_variant(processes, fitted, margin, mix)
  }

  spec quick = processes
  if lag != fitted.lag {
    processes += processes.map(process => Process { ..process, lag })
  }

  prove every mix: Mix {
    mix.is_stronger or has_variant(processes, fitted, margin, mix)
  } by {
    prove has_variant(quick, fitted, margin, Mix { ..mix, is_stronger: false, is_slower: false })
  }

  spec weak = processes
  if gain != fitted.gain {
    processes += processes.map(process => Process { ..process, gain })
  }

  prove every mix: Mix { has_variant(processes, fitted, margin, mix) } by {
    prove has_variant(weak, fitted, margin, Mix { ..mix, is_stronger: false })
  }

  processes
}

proof fn never_shrinks(x: F64, factor: F64) {
  require 1.0 <= factor <= 2.0
  claim not ((x * factor).abs() < x.abs())
}

fn longer_delay(delay: Size, margin: Percent) -> Size {
  claim result >= delay and is_later_by(result, delay, margin)

  extra =
    (F64(delay) * margin / 100.0).ceil().to_int(0, delay) else panic("the margin is at most 100%")

  // A delay that was fitted as 0 may really be up to half a sample.
  delay + if margin > 0.0 { max(extra, 1) } else { 0 }
}
