import server/scenarios
import ./account { joined, signed_in }
import ./main { play }

with scenarios

test "a new village has no households, and a stranger can't list them" {
  play(() => {
    expect signed_in("admin").send(Server.households.list()).is_empty()
    expect joined("mal").send(Server.households.list()) fails e and e.kind is :forbidden
  })
}
