import test_tabs { css }
import server/scenarios { anonymous, becomes_true }
import ./helpers/accounts { joined, signed_in }
import ./main { play }

test "the catalog starts empty, and a visitor can't read it" with scenarios {
  play(() => {
    expect joined("ann").send(Server.catalog.signals()).is_empty()
    expect anonymous().send(Server.catalog.signals()) fails e and e.kind is :signed_out
  })
}

test "only a supervisor loads the catalog, and only once" with scenarios, test_tabs {
  play(() => {
    (ann, supervisor) = (joined("ann"), signed_in("admin"))
    tab = ann.open_tab("/")
    expect tab.is_visible("The catalog is empty") and not tab.is_visible("Load the sample city")
    expect ann.send(Server.catalog.load_sample()) fails e and e.kind is :forbidden

    supervisor.open_tab("/").click("Load the sample city")
    expect becomes_true(5s, () => tab.count(css(".signal")) == 19)
    expect supervisor.send(Server.catalog.load_sample()) fails e
      and e.message == "The catalog has already been loaded."
  })
}
