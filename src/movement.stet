// Movements of stock between properties, and the spans of days that they fall in.
import bytes { Bytes }
import time
import unicode

pub type Day = time.DayNumber

// A property's name or a movement's reference. Names are compared exactly, so a stray space would
// break a chain without anyone noticing.
pub type Name = Text
  where is_name(it), "can't be empty, have a control character, or begin or end with a space"

pub fn is_name(text: Str) -> Bool {
  not text.is_empty()
    and unicode.trim(text).size == text.size
    and not text.chars.any(char => char.is_unsafe_to_print())
}

pub data Movement { reference: Name, sender: Name, receiver: Name, departed: Day, arrived: Day }
  where departed <= arrived

pub Movement is Bytes { is_saved = true }

pub table Flaw           | message: Str {
  arrives_before_leaving | "a movement can't arrive before it leaves"
  goes_nowhere           | "a movement's sender and receiver have to differ"
}

pub fn Movement.new(
  reference: Name,
  sender: Name,
  receiver: Name,
  departed: time.Date,
  arrived: time.Date,
) -> Movement {
  if arrived.day_number() < departed.day_number() { fail Flaw.arrives_before_leaving }
  if sender == receiver { fail Flaw.goes_nowhere }
  Movement {
    reference,
    sender,
    receiver,
    departed: departed.day_number(),
    arrived: arrived.day_number(),
  }
}

pub fn Movement.span(self) -> Span { Span { first: @departed, last: @arrived } }

// Whether a trace of these days counts the movement. It doesn't matter when it left.
pub fn Movement.arrived_within(self, window: Span) -> Bool {
  window.first <= @arrived <= window.last
}

pub fn Movement.names(self, property: Str) -> Bool { @sender == property or @receiver == property }

// Whether the movement goes from either property to the other.
pub fn Movement.is_between(self, one: Str, other: Str) -> Bool {
  @sender == one and @receiver == other or @sender == other and @receiver == one
}

pub fn Movement.renamed(self, old_name: Name, new_name: Name) -> Movement {
  claim result.reference == @reference
    and result.departed == @departed
    and result.arrived == @arrived
  claim result.sender == if @sender == old_name { new_name } else { @sender }
  claim result.receiver == if @receiver == old_name { new_name } else { @receiver }

  Movement {
    ..self,
    sender: if @sender == old_name { new_name } else { @sender },
    receiver: if @receiver == old_name { new_name } else { @receiver },
  }
}

pub fn date_of(day: Day) -> time.Date { time.Date.from_day_number(day) }

// The days from `first` to `last`, including both.
pub data Span { first: Day, last: Day } where first <= last

// Every day that a date can name, from 0000-01-01 to 9999-12-31.
pub const all_time = Span { first: -719_528, last: 2_932_896 }

// The ends of a span, where a date that's left out sets no limit.
pub fn first_day(since: time.Date?) -> Day { since?.day_number() else all_time.first }
pub fn last_day(until: time.Date?) -> Day { until?.day_number() else all_time.last }

pub fn Span.covers(self, other: Span) -> Bool { @first <= other.first and other.last <= @last }

pub fn Span.overlaps(self, other: Span) -> Bool { @first <= other.last and other.first <= @last }

// Returns the smallest span that covers both.
pub fn Span.join(self, other: Span) -> Span {
  Span { first: min(@first, other.first), last: max(@last, other.last) }
}
