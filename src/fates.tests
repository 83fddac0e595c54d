// The ways that a drawn attempt of chiller A can end.
import ./attempts { Outcome }
import ./fixtures { at, clock, limit }

pub type Fate = times_out | is_canceled | trips | starts | loses_its_start

// The row that ends the attempt in this minute, or that shows its lost start at noon.
pub fn Fate.row(self, minute: Int) -> Text {
  match self {
    :times_out => ""
    :is_canceled => "{clock(minute)} A stop"
    :trips => "{clock(minute)} A trip"
    :starts => "{clock(minute)} A-C start"
    :loses_its_start => "12:00 A-C stop"
  }
}

pub fn Fate.outcome(self, began: Int, minute: Int) -> Outcome {
  ended = at(clock(minute))
  deadline = at(clock(began + limit))
  match self {
    :times_out => :failed(deadline, :timed_out)
    :is_canceled => :failed(ended, :canceled)
    :trips => :failed(ended, :tripped)
    :starts => :started(ended)
    :loses_its_start => :in_doubt(deadline, :timed_out)
  }
}
