type Tick = Int where 0 <= it <= 7
type Rate = Int where 1 <= it <= 3

// The times are whole seconds, written at any of a few rates.
data Drawn { start: Tick, end: Tick?, rate: Rate }

fn Drawn.period(self) -> Period {
  Period {
    start: Seconds.of(u64(@start * @rate), u64(@rate)),
    end: @end.map(end => Seconds.of(u64(end * @rate), u64(@rate))),
  }
}

// Second 8 stands for all those after it.
fn seconds_of(drawn: [Drawn]) -> List<Bool> {
  List.filled_by(9, second => drawn.any(one => one.start <= second < (one.end else 9)))
}

// The start and the end of each run of seconds that are in use.
fn runs_in(in_use: [Bool]) -> List<(Int, Int)> {
  var runs = List<(Int, Int)>()
  for second, is_used in in_use {
    if not is_used or second > 0 and in_use[second - 1] { continue }
    runs.push((second, second + (in_use[second..].find(false) else (9 - second))))
  }

  runs
}

fn whole(time: Seconds) -> Int {
  List.filled_by(8, n => Seconds.of(u64(n))).find_where(other => other.compare(time) == 0)
    else panic("the time is one of those drawn")
}

fn run_of(period: Period) -> (Int, Int) {
  (whole(period.start), period.end.map(end => whole(end)) else 9)
}

test "stretches match a model that marks each second" (own: List<Drawn>, others: List<Drawn>) {
  scale = Scale((others + own).map(one => one.period()))
  found = scale.unbroken(own.map(one => one.period()))
  expect found.map(stretch => run_of(scale.period(stretch))) == runs_in(seconds_of(own))
}

test "the first stretch together matches that model" (own: List<Drawn>, others: List<Drawn>) {
  (ones, twos) = (own.map(one => one.period()), others.map(one => one.period()))
  scale = Scale(ones + twos)
  found = first_together(scale.unbroken(ones), scale.unbroken(twos))
  in_both = List.filled_by(9, second => seconds_of(own)[second] and seconds_of(others)[second])
  expect found.map(stretch => run_of(scale.period(stretch))) == runs_in(in_both).first()
}
