// The time that a report is stamped with, and which periods that ends.

pub type Stamp =
  | tablet(Duration)  // Of the pen, a contact or a lift. These come nearly in order.
  | timer(Duration)   // Of the time alone, which may be reported long afterward.

pub fn Stamp.time(self) -> Duration {
  match self {
    :tablet(time) | :timer(time) => time
  }
}

// Whether the report ends a period that began at `start`. A tablet's report from a whole period
// before that does too, since the clock has then jumped, and the real age is unknown.
pub fn Stamp.ends(self, period: Duration, start: Duration) -> Bool {
  match self {
    :tablet(time) => (time - start).abs() >= period
    :timer(time) => time - start >= period
  }
}

// The claims say this, and don't call Stamp.ends, so that a slip there can't pass.
pub spec fn is_over(period: Duration, start: Duration, stamp: Stamp) -> Bool {
  match stamp {
    :tablet(time) => time - start >= period or start - time >= period
    :timer(time) => time - start >= period
  }
}
