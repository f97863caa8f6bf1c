// Changes that meet a kill, a power cut or a failing disk.
import server/scenarios { check_all_or_nothing }
import ./helpers { on_new_machine, with_store }
import ./samples { Action, header, history, reads }

test "an interrupted init leaves a whole store or none" with scenarios {
  on_new_machine(() => check_all_or_nothing("db init", reads: reads))
}

test "an interrupted add is made whole or not at all" with scenarios {
  with_store(history, () => check_all_or_nothing(Action.add.command, reads: reads))
}

test "an interrupted seal publishes both directions or neither" with scenarios {
  with_store(history, () => check_all_or_nothing(Action.seal.command, reads: reads))
}

test "an interrupted withdrawal is made whole or not at all" with scenarios {
  with_store(history, () => check_all_or_nothing(Action.withdraw.command, reads: reads))
}

test "an interrupted rename is made whole or not at all" with scenarios {
  with_store(history, () => check_all_or_nothing(Action.rename.command, reads: reads))
}

test "an interrupted merge loses nothing, and brings nothing back" with scenarios {
  with_store(history, () => check_all_or_nothing(Action.merge.command, reads: reads))
}

test "an interrupted import is made whole or not at all" with scenarios {
  input = "{header}W8,Cedar,Dale,2027-01-08,\nW9,Dale,Elm,2027-01-09,\n"
  with_store(history, () => check_all_or_nothing("db import -", input, reads))
}
