// Follows the example in README.md, by the buttons and fields that it names.
import test_tabs { open_tab }
import server/scenarios { checkpoint }
import ./account { mailed_code, sign_in_by_form }
import ./main { play }
import ./matching { column }

const members: List<(Text, Text, List<Text>)> = [
  ("Ann", "2010-01-01", ["Yoga, Sat"]),
  ("Bo", "2015-01-01", ["Yoga, Sat", "Spin, Mon"]),
  ("Cy", "2020-01-01", ["Spin, Mon"]),
]

test "the example leads from the first sign-in to a published matching" with scenarios, test_tabs {
  play(() => {
    (office, since) = (open_tab("/"), checkpoint())
    sign_in_by_form(office, "admin", "a-password")
    office.click("Branches")
    for name in ["Central", "North"] {
      office.click("Add a branch")
      office.type("Name", name)
      office.click("Add branch")
    }

    office.click("Closures")
    office.click("Plan a closure")
    office.type("Gym", "Central")
    office.type("First day closed", "2027-03-08")
    office.type("Reopens on", "2027-04-05")
    office.type("Rank by", "2027-03-01")
    office.click("Add closure")

    office.click("Classes")
    for (name, weekday) in [("Yoga", "saturday"), ("Spin", "monday")] {
      office.click("List a class")
      office.type("Class", name)
      office.type("Every", weekday)
      office.type("Starts at", "10:00")
      office.type("Spare places", "1")
      office.click("List class")
    }

    office.click("Members")
    for (name, joined_on, _) in members {
      office.click("Add a member")
      office.type("Their name", name)
      office.type("Their email", "{name.lower_ascii()}@example.com")
      office.type("Joined on", joined_on)
      office.click("Add member")
    }

    for (name, _, choices) in members {
      tab = open_tab("/reset#{mailed_code(name, since)}", browser: "private")
      tab.type("Password", "a-password")
      tab.click("Set password")
      tab.click("Sign in with it")
      sign_in_by_form(tab, name.lower_ascii(), "a-password")
      for class in choices { tab.click("Add {class} 10:00 AM at North") }
      tab.close()
    }

    office.click("Matching")
    office.click("Publish this matching")
    office.click("Publish")
    expect office.is_visible("Published matching") and column(office, 2) == ["Ann", "Bo", "Cy"]
    expect column(office, 4) == ["Yoga at North", "Spin at North", ""]
    expect column(office, 6) == ["1st choice", "2nd choice", "Every choice full"]
  })
}
