import server/scenarios { anonymous }
import ./account { joined }
import ./main { play }

test "the catalog starts empty, and a visitor can't read it" with scenarios {
  play(() => {
    expect joined("ann").send(Server.catalog.signals()).is_empty()
    expect anonymous().send(Server.catalog.signals()) fails e and e.kind is :signed_out
  })
}
