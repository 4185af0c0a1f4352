import big { Integer }
import ./ratio { Ratio }

fn whole(count: Int) -> Figure { Figure { count: Integer.from_int(count), place: 0 } }

fn figures(first: Int, second: Int) -> Figures {
  Figures { first: whole(first), second: whole(second), rounding: Rounding { place: 0 } }
}

fn outcome(agrees: Bool, suggestion: Int) -> Outcome {
  Outcome { agrees, suggestions: [whole(suggestion)] }
}

fn celsius() -> Scale { Scale { factor: Ratio.of(1), offset: Ratio.of(0) } }
fn fahrenheit() -> Scale { Scale { factor: Ratio.of(5, 9), offset: Ratio.of(-32) } }

test "a settled pair is judged in its own sense, even if it only agrees in the other" {
  expect judge(celsius(), fahrenheit(), :settles(:reading), [figures(10, 50)])
    == :settled(:reading, outcome(true, 50), only_opposite_agrees: false)
  expect judge(celsius(), fahrenheit(), :settles(:change), [figures(10, 50)])
    == :settled(:change, outcome(false, 18), only_opposite_agrees: true)
}

test "an unsettled pair has both results, and is wrong only if both disagree" {
  verdict = judge(celsius(), fahrenheit(), :inconclusive, [figures(10, 18)])
  expect verdict == :unsettled(outcome(false, 50), outcome(true, 18))
  expect not verdict.is_wrong()
  expect judge(celsius(), fahrenheit(), :inconclusive, [figures(10, 30)]).is_wrong()
}

test "both ends of a range have to agree in the same sense" {
  evidence = each(Evidence.inconclusive, :suggests_reading)
  expect judge(celsius(), fahrenheit(), evidence, [figures(10, 18), figures(20, 68)]).is_wrong()
}

test "the sense doesn't matter between kelvins and degrees Rankine" {
  kelvin = Scale { factor: Ratio.of(1), offset: Ratio.of(-27315, 100) }
  rankine = Scale { factor: Ratio.of(5, 9), offset: Ratio.of(-49167, 100) }
  expect judge(kelvin, rankine, :inconclusive, [figures(10, 18)]) == :plain(outcome(true, 18))
}
