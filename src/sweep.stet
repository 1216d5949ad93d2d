// The fast simulation: one controller in each SIMD lane, and blocks of lanes on every core.
import ./block { Block, Course, Score, is_in_scope }
import ./control { Setting, Trial }
import ./history
import ./process { Process }
import ./rows { lanes }

// A setting that has passed so far, with its worst score.
pub data Contender { setting: Setting, worst: Score }

// The plain simulation accepts the setting, in a run that the lanes are proved for.
pub spec fn is_good(setting: Setting, process: Process, trial: Trial) -> Bool {
  opaque

  run = history.run_of(process, trial, setting)
  is_in_scope(run) and run.passes(trial.noise.size)
}

// It's also within the wear limit.
pub spec fn is_sparing(setting: Setting, process: Process, trial: Trial) -> Bool {
  opaque

  is_good(setting, process, trial)
    and history.run_of(process, trial, setting).wear() <= trial.wear_limit
}

spec fn is_sparing_on(setting: Setting, courses: [Course], limit: F64) -> Bool {
  every course in courses {
    is_sparing(setting, course.process, course.trial) and identical(course.trial.wear_limit, limit)
  }
}

spec fn is_good_on(setting: Setting, courses: [Course]) -> Bool {
  every course in courses { is_good(setting, course.process, course.trial) }
}

pub spec fn is_one_of(setting: Setting, settings: [Setting]) -> Bool {
  any given in settings { identical(given, setting) }
}

spec fn is_among(setting: Setting, contenders: [Contender]) -> Bool {
  any contender in contenders { identical(contender.setting, setting) }
}

spec fn is_among_within(setting: Setting, contenders: [Contender], most_wear: F64) -> Bool {
  any contender in contenders {
    identical(contender.setting, setting) and contender.worst.wear <= most_wear
  }
}

// Returns the settings that the trial accepts on every process, whatever their wear, in the order
// that they were given. Each sweep only runs those that passed the ones before it.
pub fn survivors(processes: [Process], trial: Trial, settings: [Setting]) -> List<Contender> {
  require processes.size > 0

  claim every contender in result { is_one_of(contender.setting, settings) }

  // No good setting is lost.
  claim every setting in settings {
    if every process in processes { is_good(setting, process, trial) } { is_among(setting, result) }
  }

  // And none that's within the wear limit is taken to be over it.
  claim every setting in settings {
    if every process in processes { is_sparing(setting, process, trial) } {
      is_among_within(setting, result, trial.wear_limit)
    }
  }

  courses = hardest_first(processes).map(process => Course(process, trial))
  prove every setting in settings {
    if every process in processes { is_good(setting, process, trial) } {
      is_good_on(setting, courses)
    }
  }

  prove every setting in settings {
    if every process in processes { is_sparing(setting, process, trial) } {
      is_sparing_on(setting, courses, trial.wear_limit)
    }
  }

  var contenders = passed(settings, scores_of(courses[0], settings))
  for course in courses[1..] {
    record(edit contenders, scores_of(course, settings_of(contenders)))
  }

  contenders
}

// The order only affects the speed. The last process is the harshest, so it goes first. Then come
// the one that's quickest to oscillate and the one that's slowest to settle.
fn hardest_first(processes: [Process]) -> List<Process> {
  require processes.size > 0
  claim every process in result {
    any given in processes { identical(given, process) }
  }

  harshest = processes[processes.size - 1]
  others = processes[..processes.size - 1]
  var ordered =
    others.sorted_by(process => -process.gain.abs() * F64(process.delay + 1) / process.lag)
  if ordered.pop() is some(sluggish) { ordered.insert(min(1, ordered.size), sluggish) }
  ordered.insert(0, harshest)
  ordered
}

fn settings_of(contenders: [Contender]) -> List<Setting> {
  contenders.map(contender => contender.setting)
}

fn passed(settings: [Setting], scores: [Score?]) -> List<Contender> {
  require scores.size == settings.size
  claim every contender in result { is_one_of(contender.setting, settings) }
  claim every i, score in scores { score is none or is_among(settings[i], result) }
  claim every most: F64 {
    every i, found in scores {
      if found is some(score) and score.wear <= most { is_among_within(settings[i], result, most) }
    }
  }

  var contenders = List<Contender>()
  for i, score in scores {
    if score is some(worst) { contenders.push(Contender { setting: settings[i], worst }) }
  }

  contenders
}

// Adds another process's scores, and drops the contenders that have none.
fn record(edit contenders: List<Contender>, scores: [Score?]) {
  require scores.size == contenders.size
  claim every contender in contenders { is_among(contender.setting, old contenders) }
  claim every i, score in scores {
    score is none or is_among((old contenders)[i].setting, contenders)
  }

  claim every most: F64 {
    every i, found in scores {
      if found is some(score) and score.wear <= most and (old contenders)[i].worst.wear <= most {
        is_among_within((old contenders)[i].setting, contenders, most)
      }
    }
  }

  var kept: Size = 0
  for i, found in scores {
    invariant kept <= i
      and every later in i..scores.size { identical(contenders[later], (old contenders)[later]) }

    score = found else continue
    contenders[kept] = Contender {
      setting: contenders[i].setting,
      worst: contenders[i].worst.or_worse(score),
    }

    kept += 1
  }

  contenders.truncate(kept)
}

spec fn are_true_scores(course: Course, settings: [Setting], scores: [Score?]) -> Bool {
  scores.size == settings.size
    and every i, score in scores { course.is_true_score(settings[i], score) }
}

fn scores_of(course: Course, settings: [Setting]) -> List<Score?> {
  claim are_true_scores(course, settings, result)

  var scores: List<Score?> = List.filled(settings.size, none)
  scores.parallel_chunks(lanes, (first, edit part) => {
    score_block(course, settings[first..first + part.size], edit part)
  })

  scores
}

fn score_block(course: Course, settings: [Setting], edit scores: [Score?]) {
  require scores.size == settings.size
  claim are_true_scores(course, settings, scores)

  var block = Block(course, settings)
  block.run(course)
  for lane, edit score in scores { score = block.score(course, lane) }
}
