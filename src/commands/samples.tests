// Movements and stores that the tests of several commands use.

pub const header = "reference,sender,receiver,departed,arrived\n"

pub const district: List<Text> = [
  "add W1 Ash Birch 2027-01-04 2027-01-06",
  "add W2 Birch Cedar 2027-01-05",  // This left before W1 arrived.
  "add W3 Birch Dale 2027-01-06 2027-01-07",
  "add W4 Ash Dale 2027-01-09",
]

pub const waybills = """
  reference,sender,receiver,departed,arrived
  W1,Ash,Birch,2027-01-04,2027-01-06
  W2,Birch,Cedar,2027-01-06,2027-01-07
  W3,Ash,Dale,2027-01-03,2027-01-04
  W4,Dale,Cedar,2027-01-02,2027-01-05
  W5,Ash,Elm,2026-11-20,2027-01-05
  W6,Birch,Fir,2027-01-05,2027-01-08
  W7,Ash,Birch,2027-01-08,
  W8,Cedar,Gum,2027-01-08,2027-01-10

  """

// The refusal of a file whose third line has a ditto mark.
pub const line_break = "a cell has a line break, or a quote isn't closed, on line 3"

// A store with two segments, a withdrawal and a log.
pub const history: List<Text> = [
  "add W1 Ash Birch 2027-01-04",
  "add W3 Ash Elm 2027-01-04",
  "seal",
  "add W4 Cedar Elm 2027-01-06",
  "seal",
  "withdraw W3",
  "add W2 Birch Cedar 2027-01-05",
]

// The files that `history` leaves, apart from its withdrawals.
pub const history_files: List<Text> = [
  "db/manifest",
  "db/000005.log",
  "db/000002.by-sender",
  "db/000002.by-receiver",
  "db/000002.by-reference",
  "db/000004.by-sender",
  "db/000004.by-receiver",
  "db/000004.by-reference",
]

pub const withdrawn_file = "db/000000.withdrawn"
pub const withdrawn_row = "{header}W3,Ash,Elm,2027-01-04,\n"
pub const history_cases = "property,since,until\nAsh,,\nElm,,\n"

// These show all that a store holds.
pub const reads: List<Text> = [
  "db list",
  "db list --by sender",
  "db list --by receiver",
  "db verify",
]

// Commands to run in that store, at once or interrupted.
pub table Action | command: Str {
  init           | "db init"
  add            | "db add W8 Cedar Dale 2027-01-08"
  add_rival      | "db add W8 Cedar Elm 2027-01-08"
  withdraw       | "db withdraw W1 W2"
  rename         | "db rename Cedar Oak"
  seal           | "db seal"
  merge          | "db merge"
  list           | "db list"
  forward        | "db forward Ash"
}
