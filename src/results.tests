import test_tabs { css }
import server/scenarios { becomes_true, kill, start }
import ./account { joined }
import ./closures { closed, day }
import ./main { play }
import ./matching { five_members }
import ./publishing { publishing, withdrawing }
import ./region { set_up }

test "sessions run from the first day closed until the day before reopening" {
  // Both of these are Mondays.
  six_weeks = closed("2027-03-15", "2027-04-26")
  expect sessions_from(day("2027-03-01"), six_weeks, :monday)
    == Sessions { next: day("2027-03-15"), last: day("2027-04-19"), count: 6 }
  expect sessions_from(day("2027-03-01"), six_weeks, :sunday)
    == Sessions { next: day("2027-03-21"), last: day("2027-04-25"), count: 6 }
  expect sessions_from(day("2027-04-14"), six_weeks, :tuesday)
    == Sessions { next: day("2027-04-20"), last: day("2027-04-20"), count: 1 }
  expect sessions_from(day("2027-04-20"), six_weeks, :monday) is none
  expect sessions_from(day("9999-12-30"), closed("2027-03-15", "9999-12-31"), :monday) is none
}

test "a member's open page shows their class as soon as it's published" with scenarios, test_tabs {
  play(() => {
    region = set_up()
    tab = five_members(region).bo.open_tab("/")
    region.regional.send(publishing(region))
    expect becomes_true(15s, () => tab.is_visible("Your temporary class · 2nd choice"))
    expect tab.texts(css(".pass h2")) == ["Spin"]
      and tab.is_visible("Tuesdays at 7:00 AM, for 45 minutes")
    expect tab.texts(css(".pass strong")) == ["Quay", "Next on Tuesday, Mar 16"]
    expect tab.texts(css(".pass small"))
      == ["1 Quay Road", "6 sessions to go, ending Tuesday, Apr 20"]
    expect tab.texts(css(".missed div")) == ["Yoga, Tue 6:00 PM at Quay"]
    expect not tab.is_visible("Your ranking")

    region.regional.send(withdrawing(region))
    expect becomes_true(15s, () => tab.is_visible("Your ranking"))
    expect tab.count(css(".pass")) == 0 and tab.has_text(css("main"), "were withdrawn")
  })
}

test "whoever has no place is told why, even after a restart" with scenarios, test_tabs {
  play(() => {
    region = set_up()
    cast = five_members(region)
    region.regional.send(publishing(region))
    kill()
    start([])

    tab = cast.di.open_tab("/")
    expect tab.has_text(css("main"), "Every class that you ranked is full.")
    expect tab.texts(css(".missed div"))
      == ["Spin, Tue 7:00 AM at Quay", "Yoga, Tue 6:00 PM at Quay"]
    expect cast.ed.open_tab("/").has_text(css("main"), "You hadn't ranked any")

    latecomer = joined("late").open_tab("/")
    expect latecomer.is_visible("Places have already been given out")
    expect not latecomer.is_visible("I'm a regular at Northgate")
  })
}
