import test_tabs { css }
import server/scenarios { TestClient }
import ./account { joined, signed_in }
import ./main { play }

pub fn add_branch(regional: TestClient, name: Str) -> Text {
  regional.send(Server.branches.add(Details { name, address: "1 {name} Road" }))
}

test "the regional manager adds branches, and corrects one" with scenarios, test_tabs {
  play(() => {
    tab = signed_in("admin").open_tab("/branches")
    expect tab.is_visible("No branches yet")
    for name in ["Quay", "Hilltop"] {
      tab.click("Add a branch")
      tab.type("Name", name)
      tab.click("Add branch")
    }

    tab.click("Edit Quay")
    tab.type("Address", "2 Dock Street")
    tab.click("Save")
    expect tab.texts(css(".card h2")) == ["Hilltop", "Quay"]
    expect tab.is_visible("2 Dock Street")
  })
}

test "two branches can't share a name" with scenarios {
  play(() => {
    regional = signed_in("admin")
    (_, hilltop) = (add_branch(regional, "Quay"), add_branch(regional, "Hilltop"))
    expect add_branch(regional, " quay") fails e and e.message == "Another branch has that name."

    saved = Details { name: "Hilltop", address: "1 Hilltop Road" }
    renaming = Server.branches.update(hilltop, Edit.of(saved, Details { ..saved, name: "Quay" }))
    expect regional.send(renaming) fails e and e.message == "Another branch has that name."
  })
}

test "a member can't add a branch" with scenarios {
  play(() => {
    expect add_branch(joined("ann"), "Quay") fails e and e.kind is :forbidden
  })
}
