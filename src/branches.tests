import test_tabs { css }
import server/scenarios { TestClient, anonymous, checkpoint }
import ./account { joined, mailed_code, signed_in }
import ./main { play }
import ./reset

pub fn add_branch(regional: TestClient, name: Str) -> Text {
  regional.send(Server.branches.add(Details { name, address: "1 {name} Road" }))
}

// Makes someone who has just joined a manager of the branch.
pub fn manager_of(regional: TestClient, branch_id: Str, name: Str) -> TestClient {
  manager = joined(name)
  regional.send(Server.branches.appoint(branch_id, name, "{name}@example.com"))
  manager
}

test "the regional manager adds branches, and corrects one" with scenarios, test_tabs {
  play(() => {
    tab = signed_in("admin").open_tab("/branches")
    expect tab.is_visible("No branches yet")
    for name in ["Quay", "Hilltop"] {
      tab.click("Add a branch")
      tab.type("Name", name)
      tab.click("Add branch")
    }

    tab.click("Edit Quay")
    tab.type("Address", "2 Dock Street")
    tab.click("Save")
    expect tab.texts(css(".card h2")) == ["Hilltop", "Quay"]
    expect tab.is_visible("2 Dock Street")
  })
}

test "two branches can't share a name" with scenarios {
  play(() => {
    regional = signed_in("admin")
    (_, hilltop) = (add_branch(regional, "Quay"), add_branch(regional, "Hilltop"))
    expect add_branch(regional, " quay") fails e and e.message == "Another branch has that name."

    saved = Details { name: "Hilltop", address: "1 Hilltop Road" }
    renaming = Server.branches.update(hilltop, Edit.of(saved, Details { ..saved, name: "Quay" }))
    expect regional.send(renaming) fails e and e.message == "Another branch has that name."
  })
}

test "a member can't add a branch" with scenarios {
  play(() => {
    expect add_branch(joined("ann"), "Quay") fails e and e.kind is :forbidden
  })
}

test "a new manager is invited by mail, and can be removed again" with scenarios, test_tabs {
  play(() => {
    (regional, since) = (signed_in("admin"), checkpoint())
    (_, _) = (add_branch(regional, "Hilltop"), add_branch(regional, "Quay"))
    tab = regional.open_tab("/branches")
    tab.click("Add a manager to Quay")
    tab.type("Their name", "Max")
    tab.type("Their email", "max@example.com")
    tab.click("Add manager")
    expect tab.texts(css(".card:last-child li > div")) == ["Max"]
      and tab.count(css(".card li")) == 1

    anonymous().send(Server.reset.set_password(mailed_code("max", since), "a-password"))
    manager = signed_in("max")
    expect manager.send(Server.account.me()).is_manager
    expect regional.open_tab("/people").is_visible("Manages Quay")

    tab.click("Remove Max from Quay")
    tab.click("Remove")
    expect not manager.send(Server.account.me()).is_manager
  })
}

test "appointing someone who has an account keeps their name, however the address is typed"
    with scenarios {
  play(() => {
    (regional, known) = (signed_in("admin"), joined("max"))
    regional.send(Server.branches.appoint(add_branch(regional, "Quay"), "M", " Max@Example.com"))
    expect known.send(Server.account.me())
      == account.Me { name: "max", is_manager: true, is_regional: false, overseen: [] }
  })
}

test "a branch manager can't appoint anyone" with scenarios {
  play(() => {
    regional = signed_in("admin")
    quay = add_branch(regional, "Quay")
    appointing = Server.branches.appoint(quay, "Bo", "bo@example.com")
    expect manager_of(regional, quay, "max").send(appointing) fails e and e.kind is :forbidden
  })
}

test "withdrawing a manager's invitation takes them off their branch" with scenarios {
  play(() => {
    regional = signed_in("admin")
    regional.send(Server.branches.appoint(add_branch(regional, "Quay"), "Max", "max@example.com"))
    regional.send(Server.people.withdraw(regional.send(Server.branches.list())[0].managers[0].id))
    expect regional.send(Server.branches.list())[0].managers.is_empty()
  })
}
