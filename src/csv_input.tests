data Numbered { line: Int }

Numbered is csv.Csv

type Outcome = accepted(List<Int>) | refused(Text)

fn outcome_of(input: Str) -> Outcome {
  var lines = List<Int>()
  each_row<Numbered>(input, (take row, _) => lines.push(row.line)) catch bad {
    return :refused(bad.problem)
  }

  :accepted(lines)
}

fn line_break(line: Int) -> Outcome {
  :refused("a cell has a line break, or a quote isn't closed, on line {line}")
}

table Note      | text: Str           | is_broken: Bool {
  empty         | ""                  | false
  plain         | "steers"            | false
  quoted        | `"steers, ""red"""` | false
  quoted_ditto  | `""""`              | false
  ditto         | `"`                 | true
  unclosed      | `"steers, ""red""`  | true
  two_lines     | "\"red\nsteers\""   | true
  two_mac_lines | "\"red\rsteers\""   | true
}

// A heading or a row, with a note in its first column or its last.
data Line { note: Note, is_note_first: Bool, follows_blank: Bool, has_cr: Bool }

type Rows = List<Line> where it.size <= 5

test "a file gives every row, or is refused at the first that runs over a line end" (
  heading: Line,
  rows: Rows,
  has_byte_order_mark: Bool,
) {
  var input = if has_byte_order_mark { "\u{feff}" } else { "" }
  var written = List<Int>(), broken = List<Int>()
  for index, line in [heading] + rows {
    ending = if line.has_cr { "\r\n" } else { "\n" }
    if line.follows_blank { input.add(ending) }

    number = input.count("\n") + 1
    cell = if index == 0 { "line" } else { "{number}" }
    note = line.note.text
    input.add(if line.is_note_first { "{note},{cell},{ending}" } else { ",{cell},{note}{ending}" })
    if index > 0 { written.push(number) }
    if line.note.is_broken { broken.push(number) }
  }

  expect outcome_of(input) == match broken.first() {
    some(number) => line_break(number)
    none => :accepted(written)
  }
}

test "a stray quote that runs over no line end isn't called a line break" {
  (row, kind) = each(
    ("2,5\" pipe\n", csv.ErrorKind.bare_quote),
    ("2,\"red\" steers\n", csv.ErrorKind.text_after_quote),
    ("2,\"", csv.ErrorKind.unclosed_quote),
  )

  expect outcome_of("line,note\n{row}") == :refused("{csv.ParseError { line: 2, kind }}")
}
