// What the trace of an outbreak asks.
import ./movement { Name, Span }

// An infected property. A chain has to leave it within `dates`, or going backward, arrive there.
pub data Case { property: Name, dates: Span }

// For each market, the most days that a chain can stay there.
pub type Markets = Map<Name, Size>
