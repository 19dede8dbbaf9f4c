// This breaks the rule about names on purpose. The mutations never do, so nothing else would notice
// if it were weakened or removed. The files that end in _rules.tests do that for the other rules.
import ./state_helpers { broken }

test "only staff can set someone else's name" {
  expect broken(State(), "ann", current => current.names.put("ann", "Ann")) is none
  expect broken(State(), "bo", current => current.names.put("ann", "Ann"))
    == "only staff can set someone else's name"
  expect broken(State(), "bo", role: Role.staff.rank(), current => current.names.put("ann", "Ann"))
    is none
}
