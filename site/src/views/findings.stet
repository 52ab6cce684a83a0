// What's wrong with the layup, in words.
import icons { Icon }
import ../code_lines
import ../rules/reader { Problem }
import ../workshop

pub view Findings() {
  <div class="findings" role="status">
    if workshop.problem is some(problem) { <Mistake problem={problem}/> }
  </div>
}

view Mistake(problem: Problem) {
  line = code_lines.excerpts(workshop.tube.code, problem.code).first()?.line else 1

  <p class="finding mistake"><Icon name={icons.circle_x}/>"Line {line}: {problem.message}"</p>
}
