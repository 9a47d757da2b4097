// The first screen, which has the house's rules.
import ../../src/house
import ./layout { Shell }

view BookScreen() at "/" in Shell {
  live settings = await Server.house.settings()

  <main class="flow">
    <h1>{@settings.name}</h1>
    <p class="empty">"No rules are in force."</p>
  </main>
}
