import test_tabs
import server/scenarios { TestClient, anonymous, checkpoint, wait }
import ./account { joined, mailed_code, signed_in }
import ./branches
import ./closures { day }
import ./main { play }
import ./northgate
import ./people
import ./rankings { choosing }
import ./region { Region }
import ./regulars
import ./reset
import ./roles { Role }

// Returns someone whom the admin has invited, and their account's id.
pub fn invited(name: Str, role: Role = :member) -> (TestClient, Text) {
  (admin, since) = (signed_in("admin"), checkpoint())
  admin.send(Server.people.invite(name, "{name}@example.com", role))
  anonymous().send(Server.reset.set_password(mailed_code(name, since), "a-password"))
  (signed_in(name), id_of(admin, name))
}

pub fn id_of(staff: TestClient, name: Str) -> Text {
  everyone = staff.send(Server.people.list())
  copy (everyone.first_where(it => it.email == "{name}@example.com") else panic("not listed")).id
}

pub fn set_disabled_for(region: Region, name: Str, is_disabled: Bool) {
  region.regional.send(Server.people.set_disabled(id_of(region.regional, name), is_disabled))
}

pub type Promotion = to_branch_manager | to_regional_manager

pub fn promote(region: Region, name: Str, promotion: Promotion) {
  region.regional.send(match promotion {
    :to_branch_manager =>
      Server.branches.appoint(region.branch_id("Hilltop"), name, "{name}@example.com")
    :to_regional_manager => Server.people.set_role(id_of(region.regional, name), :regional_manager)
  })
}

test "a regional manager invites another, demotes them, and disables them"
    with scenarios, test_tabs {
  play(() => {
    (office, since) = (signed_in("admin").open_tab("/account"), checkpoint())
    office.click("People")
    office.click("Invite someone")
    office.type("Their name", "ann")
    office.type("Their email", "ann@example.com")
    office.type("Their role", "regional_manager")
    office.click("Invite")
    anonymous().send(Server.reset.set_password(mailed_code("ann", since), "a-password"))

    ann = signed_in("ann")
    expect ann.send(Server.people.list()).size == 2
    office.click("Change ann@example.com")
    office.click("Remove as regional manager")
    expect ann.send(Server.people.list()) fails e and e.kind is :forbidden
    office.click("Change ann@example.com")
    office.click("Disable account")
    expect ann.send(Server.people.list()) fails e and e.kind is :signed_out
  })
}

test "a member can't invite anyone, give a role or disable an account" with scenarios {
  play(() => {
    ((ann, ann_id), (_, bo_id)) = (invited("ann"), invited("bo"))
    inviting = Server.people.invite("cy", "cy@example.com", :member)
    expect ann.send(inviting) fails e and e.kind is :forbidden
    expect ann.send(Server.people.set_role(ann_id, :regional_manager)) fails e
      and e.kind is :forbidden
    expect ann.send(Server.people.set_disabled(bo_id, true)) fails e and e.kind is :forbidden
  })
}

test "a regional manager can disable another, even the first, but not themselves" with scenarios {
  play(() => {
    ((ann, ann_id), first) = (invited("ann", :regional_manager), signed_in("admin"))
    ann.send(Server.people.set_disabled(id_of(ann, "admin"), true))
    expect first.send(Server.people.list()) fails e and e.kind is :signed_out
    expect ann.send(Server.people.set_disabled(ann_id, true)) fails e and e.kind is :forbidden
  })
}

test "an invitation that has expired can be sent again" with scenarios, test_tabs {
  play(() => {
    signed_in("admin").send(Server.people.invite("ann", "ann@example.com", :member))
    wait(24h * 8)
    (office, since) = (signed_in("admin").open_tab("/people"), checkpoint())
    office.click("Change ann@example.com")
    office.click("Invite again")
    anonymous().send(Server.reset.set_password(mailed_code("ann", since), "a-password"))
    expect signed_in("ann").send(Server.account.me()).name == "ann"
  })
}

type Account = missing | invited | invitation_expired | invitation_withdrawn | working
type Duty = member | branch_manager

test "whoever is added by their address can get in, whatever state their account was in"
    with scenarios {
  play(() => {
    (region, was) = (northgate.set_up(), each(Account.all))
    if was is :working { _ = joined("ann") }
    if was is :invited | :invitation_expired | :invitation_withdrawn {
      region.regional.send(Server.people.invite("ann", "ann@example.com", :member))
    }

    if was is :invitation_withdrawn {
      region.regional.send(Server.people.withdraw(id_of(region.regional, "ann")))
    }

    wait(if was is :invitation_expired { 24h * 8 } else { 1h })
    (regional, since, duty) = (signed_in("admin"), checkpoint(), each(Duty.all))
    regional.send(match duty {
      :member => Server.regulars.add(region.closure, "ann", "ann@example.com", day("2020-01-01"))
      :branch_manager => Server.branches.appoint(region.open_gym, "ann", "ann@example.com")
    })

    // They have a week from being added, however old an earlier invitation was.
    wait(24h * 7 - 30m)
    if was is not :working {
      anonymous().send(Server.reset.set_password(mailed_code("ann", since), "a-password"))
    }

    ann = signed_in("ann")
    match duty {
      :member => ann.send(choosing(region, "Yoga"))
      :branch_manager => expect ann.send(Server.account.me()).is_manager
    }
  })
}
