// The fast simulation: one controller in each SIMD lane, and blocks of lanes on every core.
import ./block { Block, Course, Score }
import ./control { Setting, Trial }
import ./process { Process }
import ./rows { lanes }

const probe_count = 3  // The processes that show up most of the settings that fail.
const long_run = 8     // In deadlines.

// A setting that has passed so far, with its longest settling time and its most travel.
pub data Contender { setting: Setting, settling: Size, travel: F64 }

// Returns the settings that the trial accepts on every process, in the order that they were given.
// Each sweep only runs those that passed the ones before it.
pub fn survivors(processes: [Process], trial: Trial, settings: [Setting]) -> List<Contender> {
  var contenders = settings.map(setting => Contender { setting, settling: 0, travel: 0.0 })
  ordered = hardest_first(processes)

  // A lane that has failed idles until its block ends. So before a long run, it pays to weed out
  // the settings that have already failed at the deadline.
  if trial.noise.size >= long_run * trial.deadline {
    for process in ordered.first_items(probe_count) {
      screen(edit contenders, Course(process, trial), trial.deadline + 1)
    }
  }

  for process in ordered {
    screen(edit contenders, Course(process, trial), trial.noise.size)
  }

  contenders
}

// The order only affects the speed. The last process is the harshest, so it goes first. Then come
// the one that's quickest to oscillate and the one that's slowest to settle.
fn hardest_first(processes: [Process]) -> List<Process> {
  harshest = processes.last() else return []
  others = processes[..processes.size - 1]
  var ordered =
    others.sorted_by(process => -process.gain.abs() * F64(process.delay + 1) / process.lag)
  if ordered.pop() is some(sluggish) { ordered.insert(min(1, ordered.size), sluggish) }
  ordered.insert(0, harshest)
  ordered
}

// Drops the contenders that fail on the course within this many samples, and scores the others.
fn screen(edit contenders: List<Contender>, course: Course, samples: Size) {
  var scores: List<Score?> = List.filled(contenders.size, none)
  scores.parallel_chunks(lanes, (first, edit part) => {
    var block =
      Block(course, contenders[first..first + part.size].map(contender => contender.setting))
    block.run(course, samples)
    for lane, edit score in part { score = block.score(lane) }
  })

  var passed = List<Contender>()
  for i, contender in contenders {
    score = scores[i] else continue
    passed.push(Contender {
      setting: contender.setting,
      settling: max(contender.settling, score.settling),
      travel: max(contender.travel, score.travel),
    })
  }

  contenders = passed
}
