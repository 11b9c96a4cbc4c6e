// Counts the steps of an analysis, which can be exponential, so that it stops at the caller's
// limit.

pub data TooMuchWork { max_steps: Size }

TooMuchWork is Shown {
  fn text(self) -> Text {
    "the analysis needs more than {@max_steps} steps: raise max_steps, or split the table"
  }
}

pub type Budget { max_steps: Size, left: Size }

pub fn Budget.new(max_steps: Size) -> Budget { Budget { max_steps, left: max_steps } }

pub fn Budget.spend(edit self, steps: Int) fails TooMuchWork {
  require steps >= 0

  if steps > @left { fail TooMuchWork { max_steps: @max_steps } }
  @left -= steps
}
