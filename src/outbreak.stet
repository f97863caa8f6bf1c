// What the trace of an outbreak asks.
import ./movement { Movement, Name, Span }
import ./query { Direction }

// An infected property. A chain has to leave it within `dates`, or going backward, arrive there.
pub data Case { property: Name, dates: Span }

// For each case, its dates.
pub type Cases = Map<Name, Span>

// For each market, the most days that a chain can stay there.
pub type Markets = Map<Name, Size>

pub type StepLimit = Int where it >= 1

pub type Outbreak {
  pub readonly direction: Direction,
  pub readonly cases: List<Case>,  // In order of name.
  pub readonly markets: Markets,
  pub readonly window: Span,  // Only movements that arrived within this count.
  pub readonly max_steps: StepLimit?,
}

pub fn Outbreak.new(
  direction: Direction,
  dates: Cases,
  take markets: Markets,
  window: Span,
  max_steps: StepLimit?,
) -> Outbreak {
  var cases = dates.map((property, span) => Case { property, dates: span })
  cases.sort_by(case => case.property[..])
  Outbreak { direction, cases, markets, window, max_steps }
}

// Returns the part of the window in which a chain's movements can arrive. Going forward, none is
// before the first of the cases' dates, and going backward, none is after the last.
pub fn Outbreak.reach(self) -> Span {
  var first = @window.last, last = @window.first
  for case in @cases {
    first = min(first, case.dates.first)
    last = max(last, case.dates.last)
  }

  match @direction {
    :forward => Span { first: max(first, @window.first), last: @window.last }
    :backward => Span { first: @window.first, last: min(last, @window.last) }
  }
}

// Whether a movement at the case is within the case's dates.
pub fn Outbreak.is_in_time(self, case: Case, movement: Movement) -> Bool {
  day = if @direction is :forward { movement.departed } else { movement.arrived }
  case.dates.first <= day <= case.dates.last
}

// Whether a chain of this many movements can have another.
pub fn Outbreak.has_room_after(self, steps: Int) -> Bool {
  @max_steps is not some(limit) or steps < limit
}
