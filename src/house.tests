import test_tabs { BrowserTab, css, role }
import time
import server/scenarios { day, move_clock }
import ./book
import ./main { play }
import ./scenes { choose_zone, joined, move_in_all, passed, proposed, set_zone, signed_in }

test "the date is the house's, and not UTC's" {
  evening = time.parse("2027-04-01T03:00:00Z") else never
  expect "{House { time_zone: "America/Chicago" }.date_at(evening)}" == "2027-03-31"
  expect "{House {}.date_at(evening)}" == "2027-04-01"
}

test "a steward names the house and picks its time zone" with scenarios, test_tabs {
  play(() => {
    steward = signed_in("admin")
    tab = steward.open_tab("/settings")
    tab.type("House name", "Alder Street")
    tab.type("Time zone", "Berlin")
    tab.click(role(:option, "Europe/Berlin"))
    tab.click("Save")
    expect steward.send(Server.house.settings())
      == Settings { name: "Alder Street", time_zone: "Europe/Berlin" }
  })
}

fn listed_zones(tab: BrowserTab) -> List<Text> { tab.texts(css("[role=option]")) }
fn saved_zone() -> Text? { signed_in("admin").send(Server.house.settings()).time_zone }

test "typing a city leaves just its time zone, and Down, Enter and Save save that"
    with scenarios, test_tabs {
  play(() => {
    (typed, shown, name) = each(
      ("Berlin", "Europe/Berlin", "Europe/Berlin"),
      (" berlin ", "Europe/Berlin", "Europe/Berlin"),
      ("Europe/Ber", "Europe/Berlin", "Europe/Berlin"),
      ("new york", "America/New York", "America/New_York"),
    )
    tab = signed_in("admin").open_tab("/settings")
    expect tab.value("Time zone") == "UTC"
    tab.type("Time zone", typed)
    expect listed_zones(tab) == [shown]
    tab.press("ArrowDown")
    tab.press("Enter")
    tab.click("Save")
    expect saved_zone() == name and tab.value("Time zone") == shown
    tab.reload()
    expect tab.value("Time zone") == shown
  })
}

test "a city with no time zone of its own finds none, and changes nothing"
    with scenarios, test_tabs {
  play(() => {
    tab = signed_in("admin").open_tab("/settings")
    tab.type("Time zone", "Manchester")
    expect listed_zones(tab).is_empty()
    expect tab.is_visible("No time zone matches that. Try another large city.")
    tab.click("Save")
    expect saved_zone() == "UTC" and not tab.is_visible("The settings have been saved.")
    tab.type("Time zone", "")
    expect listed_zones(tab).size == tzdata.names().size
  })
}

test "any part of any zone's name lists just the zones that have it" (
  which: u16,
  from: u8,
  size: u8,
  is_in_capitals: Bool,
  is_padded: Bool,
) with scenarios, test_tabs {
  set_time_limit(3m)
  names = tzdata.names().map(it => it.replace("_", " "))
  name = names[which % names.size]
  start = from % name.size
  part = name[start..=start + size % (name.size - start)].upper_ascii()
  typed = if is_in_capitals { part } else { part.lower_ascii() }
  play(() => {
    tab = signed_in("admin").open_tab("/settings")
    tab.type("Time zone", if is_padded { "  {typed} " } else { typed })
    expect listed_zones(tab).has(name)
    expect listed_zones(tab) == names.filter(it => it.upper_ascii().contains(part.trim()))
  })
}

test "an unknown time zone is refused, and so is anyone but a steward" with scenarios {
  play(() => {
    on_mars = Edit.of(Settings(House {}), Settings { name: "Dome", time_zone: "Mars/Olympus" })
    expect signed_in("admin").send(Server.house.change(on_mars)) fails e
      and e.message == "Choose a time zone from the list."
    expect joined("mal").send(Server.house.change(on_mars)) fails e and e.kind is :forbidden
  })
}

// A scene starts at 09:00 UTC, which is 23:00 on the day before in Honolulu.
test "a new time zone doesn't put a rule in force before its term, or after it has lapsed"
    with scenarios {
  play(() => {
    move_in_all(["ann"])
    _ = passed(["ann"], "No drums")
    has_lapsed = each(true, false)
    if has_lapsed { move_clock(day * 31) }
    _ = choose_zone("Pacific/Honolulu")
    shown = signed_in("admin").send(Server.book.read())
    expect shown.in_force.size == Int(not has_lapsed)
    expect shown.in_force.all(it => it.starts <= shown.today)
  })
}

test "a time zone that's a day behind can be chosen in a new house, or after its midnight"
    with scenarios {
  play(() => {
    for zone in ["Pacific/Honolulu", "UTC"] { set_zone(zone) }
    move_in_all(["ann"])
    _ = passed(["ann"], "No drums")
    expect choose_zone("Pacific/Honolulu").contains("Try again after midnight there.")
    move_clock(1h)
    set_zone("Pacific/Honolulu")
  })
}

const advice_to_wait =
  "That time zone would turn the house's date back. Try again after midnight there."

const advice_to_step = "That time zone would turn the house's date back. It's 24 hours or more behind, so go by way of a zone in between, such as UTC."

test "a time zone that's 24 hours behind is reached by way of another" with scenarios {
  play(() => {
    set_zone("Pacific/Kiritimati")
    move_in_all(["ann"])
    _ = proposed("ann", "No drums")
    expect choose_zone("Pacific/Honolulu").contains(advice_to_step)
    set_zone("UTC")
    expect choose_zone("Pacific/Honolulu").contains(advice_to_wait)
    move_clock(2h)
    set_zone("Pacific/Honolulu")
  })
}

fn wait_for_midnight_in(time_zone: Str) {
  zone = tzdata.load(time_zone) else never
  tomorrow = zone.to_local(Clock.now()).date.plus_days(1) else never
  move_clock(zone.start_of_day(tomorrow) - Clock.now())
}

// Does as each refusal says, until the house is in that zone.
fn follow_the_advice(time_zone: Str) {
  reply = choose_zone(time_zone)
  if reply.status() == 200 { return }
  wait_for_midnight_in(time_zone)
  if reply.contains(advice_to_wait) {
    set_zone(time_zone)
    return
  }

  // Nobody is sent the long way round if waiting would have done.
  expect reply.contains(advice_to_step) and choose_zone(time_zone).contains(advice_to_step)
  follow_the_advice("UTC")
  follow_the_advice(time_zone)
}

// These are from 21.5 to 26 hours apart, and Auckland and Chatham are an hour nearer in July.
test "a refused time zone's advice works" with scenarios {
  set_time_limit(3m)
  from = each("Pacific/Kiritimati", "Pacific/Chatham", "Pacific/Auckland", "Pacific/Fiji")
  to = each("Etc/GMT+12", "Pacific/Pago_Pago", "Pacific/Honolulu", "Pacific/Marquesas")
  play(() => {
    set_zone(from)
    move_in_all(["ann"])
    _ = proposed("ann", "No drums")
    move_clock(each(0h, 6h, day * 122))
    follow_the_advice(to)
    expect saved_zone() == to
  })
}
