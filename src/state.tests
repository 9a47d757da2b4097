// These tests break each rule in `State.rules` on purpose. The mutations never do, so nothing else
// would notice if a rule were weakened or removed.

const march_1 = Date { year: 2027, month: 3, day: 1 }

// Ann and Bo live here. Sam, the steward, doesn't.
fn sample_house() -> State {
  var house = State {}
  for id in ["ann", "bo"] { house.residents.insert(id, march_1) }
  house
}

fn is_allowed(user_id: Str, make_edit: fn(edit State)) -> Bool {
  before = sample_house()
  role = if user_id == "sam" { Role.steward } else { Role.member }
  var after = copy before, tx = saved_state.fake_tx(user_id, march_1.start_of_day(), role.rank())
  make_edit(edit after)
  saved_state.run_rules(before, after, edit tx)
  tx.broken_rule is none
}

test "only a steward can set someone else's name" {
  expect is_allowed(each("ann", "sam"), db => db.names.put("ann", "Ann"))
  expect not is_allowed("bo", db => db.names.put("ann", "Ann"))
}

test "only a steward changes who lives here" {
  expect is_allowed("sam", db => db.residents.put("cy", march_1))
  expect not is_allowed(each("ann", "cy"), db => db.residents.put("cy", march_1))
  expect not is_allowed("ann", db => db.residents.remove("bo"))
}

test "only a steward changes the house's settings" {
  expect is_allowed("sam", db => { db.house.time_zone = "Asia/Tokyo" })
  expect not is_allowed("ann", db => { db.house.time_zone = "Asia/Tokyo" })
}
