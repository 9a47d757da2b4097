import test_tabs { role }
import time
import server/scenarios
import ./account { joined, signed_in }
import ./main { play }

test "the date is the house's, and not UTC's" {
  evening = time.parse("2027-04-01T03:00:00Z") else never
  expect "{House { time_zone: "America/Chicago" }.date_at(evening)}" == "2027-03-31"
  expect "{House {}.date_at(evening)}" == "2027-04-01"
}

test "a steward names the house and picks its time zone" with scenarios, test_tabs {
  play(() => {
    steward = signed_in("admin")
    tab = steward.open_tab("/settings")
    tab.type("House name", "Alder Street")
    tab.type("Time zone", "Berlin")
    tab.click(role(:option, "Europe/Berlin"))
    tab.click("Save")
    expect steward.send(Server.house.settings())
      == Settings { name: "Alder Street", time_zone: "Europe/Berlin" }
  })
}

test "an unknown time zone is refused, and so is anyone but a steward" with scenarios {
  play(() => {
    on_mars = Edit.of(Settings(House {}), Settings { name: "Dome", time_zone: "Mars/Olympus" })
    expect signed_in("admin").send(Server.house.change(on_mars)) fails e
      and e.message == "Choose a time zone from the list."
    expect joined("mal").send(Server.house.change(on_mars)) fails e and e.kind is :forbidden
  })
}
