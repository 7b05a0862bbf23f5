import ./model { DaysLater, Model, Step, plain_lines }
import ./replay { replay }

test "a season's report matches a plain model's after each step" (steps: List<(Step, DaysLater)>) {
  var model = Model {}
  for (step, days_later) in steps {
    model.advance(step, days_later)
    printed = report(replay(model.log))
    expect plain_lines(printed) == model.report()
  }
}
