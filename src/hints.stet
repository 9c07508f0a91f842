// Hints give away the level's own solution, one condition at a time.
import ./radio { Broadcast }
import ./words { condition_text, order_text }

// There's one hint for each condition. It shows its broadcast that far, with ? for the rest.
pub fn hints_for(solution: [Broadcast]) -> List<Text> {
  var hints = List<Text>()
  for step, broadcast in solution {
    var revealed = broadcast.filter.map(_ => copy "?")
    for at, condition in broadcast.filter {
      revealed[at] = condition_text(condition)
      filter = revealed.join(", ")
      hints.push(
        "Hint: step {step + 1} of {solution.size} is {order_text(broadcast.order)} {filter}"
      )
    }
  }

  hints
}
