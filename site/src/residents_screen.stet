// Who lives here.
import ../../src/residents
import ./layout { Shell }

view ResidentsScreen() at "/" in Shell {
  live everyone = await Server.residents.list()

  <main class="flow">
    <h1>"Housemates"</h1>
    <ul class="list">
      for resident in @everyone { <li>{resident.name}</li> }
    </ul>
  </main>
}
