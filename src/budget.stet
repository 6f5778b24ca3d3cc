// Work is counted in steps and not in seconds, so that a report is the same on every machine.

pub data Budget { steps: Size }

pub data OutOfWork {}

pub fn Budget.spend(edit self, steps: Size) {
  if steps > @steps { fail OutOfWork {} }
  @steps -= steps
}
