import test_tabs { BrowserTab, css }
import server/scenarios { becomes_true, wait }
import ../helpers/accounts { disable, joined, rename_as, signed_in }
import ../helpers/busy_week { play_busy_week }
import ../helpers/desk_calls { borrow, permit_of, return_as, transfer_as }
import ../helpers/scenes { play_in_city }
import ../people

with scenarios, test_tabs

fn choose(tab: BrowserTab, name: Str) {
  tab.click("Transfer")
  tab.click("New borrower")
  tab.click(css("[role=option]", text: name))
}

test "a transferred loan names the colleague on every screen, and the permit says who booked it" {
  play_in_city(() => {
    (ann, bo) = (joined("ann"), joined("bo"))
    tab = ann.open_tab("/permits/{ann.send(borrow(202, 8, 12))}")
    bos = bo.open_tab("/")
    expect tab.count(css("#transfers")) == 0
    choose(tab, "bo")
    tab.click("Transfer the loan")
    expect tab.is_visible("The loan has been transferred.")
    expect tab.texts(css(".typed"))[0] == "bo" and tab.count(css("#actions button")) == 0
    expect tab.texts(css(".typed")).reversed()[..3]
      == ["From ann to bo, on Mar 1, 2027 by ann", "ann", "Mar 1, 2027"]
    expect becomes_true(5s, () => bos.texts(css("#mine a")) == ["202 Market St & Birch Ave"])

    tab.visit("/")
    expect tab.is_visible("You have nothing booked.")
    tab.visit("/permits")
    expect tab.texts(css("tbody td"))[3] == "bo"
    tab.visit("/schedule")
    expect tab.texts(css("#line-202 .bar")) == ["bo"]
  })
}

test "the desk record lists the transfers oldest first" {
  play_busy_week(staff => {
    transfer_as(signed_in("admin"), 3, "ann")
    wait(24h)
    transfer_as(staff.ann, 3, "bo")
    expect staff.cy.open_tab("/permits/3").texts(css("#transfers li"))
      == ["From cy to ann, on Mar 3, 2027 by Supervisor", "From ann to bo, on Mar 4, 2027 by ann"]
  })
}

test "only the colleagues who could take a loan are offered, and typing narrows them" {
  play_busy_week(staff => {
    disable("cy")
    signed_in("admin").send(Server.people.invite("di", "di@example.com", :engineer))
    tab = staff.ann.open_tab("/permits/1")
    tab.click("Transfer")
    tab.click("New borrower")
    expect tab.texts(css("[role=option]")) == ["bo", "Supervisor"]
    tab.type("New borrower", "sup")
    expect tab.texts(css("[role=option]")) == ["Supervisor"]
    tab.type("New borrower", "cy")
    tab.click("Transfer the loan")
    expect tab.is_visible("Choose a colleague from the list.")
    expect permit_of(staff.ann, 1).transfers.is_empty()
  })
}

test "a refusal says why, in the dialog" {
  play_busy_week(staff => {
    tab = staff.cy.open_tab("/permits/3")
    choose(tab, "bo")
    _ = staff.cy.send(borrow(205, 3, 4))
    tab.click("Transfer the loan")
    expect tab.has_text(css("dialog"), "cy is in the way, with permit 7")
  })
}

test "a transfer whose reply is lost is made once" {
  play_busy_week(_ => {
    tab = signed_in("admin").open_tab("/permits/4")
    choose(tab, "cy")
    tab.set_network(:lost_reply(1))
    tab.click("Transfer the loan")
    expect becomes_true(30s, () => tab.is_visible("The loan has been transferred."))
    expect tab.count(css("#transfers li")) == 1
  })
}

test "a supervisor is stopped once if the loan changes hands while they're choosing" {
  play_busy_week(staff => {
    tab = signed_in("admin").open_tab("/permits/4")
    choose(tab, "cy")
    transfer_as(staff.bo, 4, "ann")
    wait(5s)
    tab.click("Transfer the loan")
    expect permit_of(staff.ann, 4).entry.borrower == "ann"
    expect tab.has_text(css("dialog"), "Its borrower is now ann.")
    tab.click("Transfer the loan")
    expect permit_of(staff.ann, 4).entry.borrower == "cy"
  })
}

test "a returned permit shows its new borrower's current name wherever it names them" {
  play_in_city(() => {
    (ann, bo) = (joined("ann"), joined("bo"))
    transfer_as(ann, ann.send(borrow(202, 1, 5)), "bo")
    wait(24h)
    return_as(bo, 1, kept: :a)
    rename_as(bo, "Bo Lund")
    typed = ann.open_tab("/permits/1").texts(css(".typed"))
    expect typed[0] == "Bo Lund"
    expect typed[typed.size - 4..]
      == ["ann", "Mar 2, 2027 by Bo Lund", "Plan A", "From ann to Bo Lund, on Mar 1, 2027 by ann"]
  })
}
