import server/scenarios { anonymous }
import ./account { joined, signed_in }
import ./main { play }

test "a new house is empty, and a stranger can't look in" with scenarios {
  play(() => {
    expect signed_in("admin").send(Server.residents.list()).is_empty()
    expect joined("mal").send(Server.residents.list()) fails e and e.kind is :forbidden
    expect anonymous().send(Server.residents.list()) fails e and e.kind is :signed_out
  })
}
