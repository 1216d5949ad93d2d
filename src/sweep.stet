// The fast simulation: one controller in each SIMD lane, and blocks of lanes on every core.
import ./block { Block, Course, Score }
import ./control { Setting, Trial }
import ./process { Process }
import ./rows { lanes }

// Returns each setting's score, or none if the trial doesn't accept it.
pub fn screen(process: Process, trial: Trial, settings: [Setting]) -> List<Score?> {
  course = Course(process, trial)
  var scores: List<Score?> = List.filled(settings.size, none)
  scores.parallel_chunks(lanes, (first, edit part) => {
    var block = Block(course, settings[first..first + part.size])
    block.run(course)
    for lane, edit score in part { score = block.score(lane) }
  })

  scores
}
