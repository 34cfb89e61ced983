import time { Date }
import zone { Zone }
import ./access { Role }
import ./samples { march }

with settings.Given = settings.give(Airport { country: "DE", zone: Zone.new_utc() })

test "a month can't close until the job has reached all that fell due in it" {
  april = Date { year: 2027, month: 4, day: 2 }
  var state = State {}, tx = saved_state.fake_tx("carl", april.start_of_day(), Role.customs.number)
  state.sales.insert("r1", Sale { ..samples.sale(), deadline: march(30) })
  state.sales.insert("due-in-april", Sale { ..samples.sale(), deadline: march(31) })
  expect close_month(edit state, edit tx, march(1).year_month()) fails error.Error {
    status: 409,
    ..,
  }

  fall_due(edit state, edit tx, "r1")
  close_month(edit state, edit tx, march(1).year_month())
  expect state.closed_through == march(1).year_month()
}
