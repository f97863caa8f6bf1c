// How an outbreak's chains are compared.
import ../movement { Day }

// `case` is a position among the cases, which are in order of name. Going backward, `day` is when
// the chain arrives at its case. Going forward, a chain has no date until it ends, so they all have
// the same `day` while they're on their way.
pub data Score { day: Day, steps: Size, case: Size }

// The lowest is the chain to show.
pub fn Score.rank(self) -> (Int, Int, Int) { (@day, @steps, @case) }

// Whether this is what `before` becomes when its chain has one more movement.
pub spec fn Score.is_next_after(self, before: Score) -> Bool {
  @day == before.day and @steps == before.steps + 1 and @case == before.case
}

// Whether a chain is at least as good as `other` in every way, if both go on by the same movements.
// An earlier chain doesn't beat a shorter one, which may go farther or give the fewest steps.
pub fn Score.beats(self, other: Score) -> Bool { @steps <= other.steps and @rank() <= other.rank() }

// Whether a rival beats the score, other than one from the case `excluded`.
pub spec fn Score.is_beaten(self, rivals: [Score], excluded: Int) -> Bool {
  any rival in rivals { rival.case != excluded and rival.beats(self) }
}

// Whether the score is beaten, whichever other case its chain may lead to.
pub spec fn Score.is_covered(self, rivals: [Score]) -> Bool {
  every excluded: Int { excluded == @case or @is_beaten(rivals, excluded) }
}

// Whether a chain would find nothing better than its rivals do. A rival can't make its own case a
// contact, so that takes one from the same case, or two from different ones.
pub fn Score.is_outdone(self, rivals: [Score]) -> Bool {
  claim if result { @is_covered(rivals) }

  var other_case: Size? = none
  for rival in reverse rivals {
    invariant other_case is not some(other)
      or any seen in rivals { seen.case == other and seen.beats(self) }

    if not rival.beats(self) { continue }
    if rival.case == @case or other_case is some(other) and other != rival.case { return true }
    other_case = rival.case
  }

  false
}
