// What the trace of an outbreak asks.
import ../movement { Movement, Name, Span, all_time }
import ../query { Direction, Query, is_chain }

// An infected property. A chain has to leave it within `dates`, or going backward, arrive there.
pub data Case { property: Name, dates: Span }

// For each case, its dates.
pub type Cases = Map<Name, Span>

// For each market, the most days that a chain can stay there.
pub type Markets = Map<Name, Size>

pub type StepLimit = Int where it >= 1

pub type Outbreak {
  pub readonly direction: Direction,
  pub readonly cases: List<Case>,
  pub readonly markets: Markets,
  pub readonly window: Span,  // Only movements that arrived within this count.
  pub readonly max_steps: StepLimit?,
}
  claim every j in 0..@cases.size {
    every i in 0..j { @cases[i].property < @cases[j].property }
  }

pub fn Outbreak.new(
  direction: Direction,
  dates: Cases,
  take markets: Markets,
  window: Span,
  max_steps: StepLimit?,
) -> Outbreak {
  claim result.direction == direction and result.window == window and result.max_steps == max_steps
  claim identical(result.markets, old markets)
  claim every case: Case {
    result.cases.has(case) == (dates.get(case.property) == case.dates)
  }

  var cases = dates.map((property, span) => Case { property, dates: span })
  cases.sort_by(case => case.property[..])
  Outbreak { direction, cases, markets, window, max_steps }
}

// Whether `chain` is an allowed one between the case and `property`. The claims about outbreaks
// rest on this, so it's written in the order of travel, and shares no code with the search.
pub spec fn Outbreak.allows(self, case: Case, chain: [Movement], property: Str) -> Bool {
  Query { direction: @direction, farm: case.property, window: @window }.is_contact(chain, property)
    and property != case.property
    and (@max_steps is not some(limit) or chain.size <= limit)
    and match @direction {
      :forward => case.dates.first <= chain[0].departed <= case.dates.last
      :backward => case.dates.first <= chain[chain.size - 1].arrived <= case.dates.last
    }
    and every i in 1..chain.size {
      @markets.get(chain[i].sender) is not some(days)
        or chain[i].departed - chain[i - 1].arrived <= days
    }
}

// One undated case, with no markets or step limit, allows just the chains that a trace follows.
pub proof fn one_case_is_a_trace(
  asked: Outbreak,
  farm: Name,
  chain: List<Movement>,
  property: Name,
) {
  require asked.markets.is_empty() and asked.max_steps is none

  spec query = Query { direction: asked.direction, farm, window: asked.window }
  claim asked.allows(Case { property: farm, dates: all_time }, chain, property)
    == (property != farm and query.is_contact(chain, property))
}

// No market, step limit or other case can hide stock that went straight from a case, or to one.
pub proof fn direct_contacts_count(asked: Outbreak, case: Case, direct: Movement) {
  require direct.sender != direct.receiver and direct.arrived_within(asked.window)
  require case.dates.covers(direct.span())
  claim if asked.direction is :forward and direct.sender == case.property {
    asked.allows(case, [direct], direct.receiver)
  }

  claim if asked.direction is :backward and direct.receiver == case.property {
    asked.allows(case, [direct], direct.sender)
  }
}

// Returns the part of the window in which a chain's movements can arrive. Going forward, none is
// before the first of the cases' dates, and going backward, none is after the last.
pub fn Outbreak.reach(self) -> Span {
  claim every case: Case, chain: List<Movement>, property: Name {
    if @cases.has(case) and @allows(case, chain, property) {
      every i in 0..chain.size { result.first <= chain[i].arrived <= result.last }
    }
  } by {
    prove every i in 0..chain.size {
      chain[0].departed <= chain[i].arrived <= chain[chain.size - 1].arrived
    } by {
      // A movement arrives no sooner than the chain's first, and no later than its last.
      is_in_order(chain, 0, i)
      is_in_order(chain, i, chain.size - 1)
    }
  }

  var first = @window.last, last = @window.first
  for case in @cases {
    first = min(first, case.dates.first)
    last = max(last, case.dates.last)
  }

  match @direction {
    :forward => Span { first: max(first, @window.first), last: @window.last }
    :backward => Span { first: @window.first, last: min(last, @window.last) }
  }
}

proof fn is_in_order(chain: [Movement], earlier: Int, later: Int) {
  require is_chain(chain) and 0 <= earlier <= later < chain.size
  claim chain[earlier].arrived <= chain[later].arrived
  decreases later

  if earlier < later { is_in_order(chain, earlier, later - 1) }
}

// Whether a movement at the case is within the case's dates.
pub fn Outbreak.is_in_time(self, case: Case, movement: Movement) -> Bool {
  day = if @direction is :forward { movement.departed } else { movement.arrived }
  case.dates.first <= day <= case.dates.last
}

// Whether a chain of this many movements can have another.
pub fn Outbreak.has_room_after(self, steps: Int) -> Bool {
  @max_steps is not some(limit) or steps < limit
}

// Whether a search that's at `property` could take `movement`, if it were in time.
pub fn Outbreak.leads_from(self, property: Str, movement: Movement) -> Bool {
  @direction.near(movement) == property and movement.arrived_within(@window)
}

// Whether a search from the case can take `movement` first.
pub spec fn Outbreak.can_start(self, case: Case, movement: Movement) -> Bool {
  @leads_from(case.property, movement) and @is_in_time(case, movement)
}

// Whether a search can take `movement` straight after `previous`.
pub spec fn Outbreak.can_follow(self, previous: Movement, movement: Movement) -> Bool {
  property = @direction.far(previous)
  stay = @direction.start(movement) - @direction.end(previous)
  @leads_from(property, movement)
    and stay >= 0
    and (@markets.get(property) is not some(days) or stay <= days)
}
