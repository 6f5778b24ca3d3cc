// Work is counted in steps and not in seconds, so that a report is the same on every machine.

// Reading or printing this much text takes about as long as a step.
const bytes_per_step = 100

pub data Budget { steps: Size }

pub data OutOfWork {}

pub fn Budget.spend(edit self, steps: Size) {
  if steps > @steps { fail OutOfWork {} }
  @steps -= steps
}

// Text of an ordinary length is free, since the step that handles it covers it.
pub fn Budget.spend_on_text(edit self, bytes: Size) { @spend(bytes / bytes_per_step) }

// Lets `work` spend up to `steps` of this budget. Returns none if they aren't enough, and what it
// has spent by then stays spent.
pub fn Budget.try_within<T>(
  edit self,
  steps: Size,
  work: fn(edit Budget) -> T fails OutOfWork,
) -> T? {
  require steps <= @steps

  var share = Budget { steps }
  answer: T? = work(edit share) catch OutOfWork(_) { none }
  @steps -= steps - share.steps
  answer
}
