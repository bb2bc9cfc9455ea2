import ./fairness { applicant, places_of }

fn outcome(applicants: [Applicant], places: [(Text, Size)]) -> List<Text> {
  place_all(applicants, places_of(places)).map(it => "{it.applicant.id}: {it.class_id else "-"}")
}

test "the longest member chooses first, whatever order they come in" {
  applicants = [
    applicant("cy", 2024, ["spin", "yoga"]),
    applicant("di", 9999, ["yoga", "spin"]),
    applicant("ann", 2010, ["yoga"]),
    applicant("bo", 2015, ["yoga", "spin"]),
  ]

  expect outcome(applicants, [("yoga", 1), ("spin", 2)])
    == ["ann: yoga", "bo: spin", "cy: spin", "di: -"]
}

test "members who joined on the same day keep their order" {
  applicants = [applicant("zed", 2020, ["yoga"]), applicant("ann", 2020, ["yoga"])]
  expect outcome(applicants, [("yoga", 1)]) == ["zed: yoga", "ann: -"]
}

test "a class that's gone, has no places or is ranked twice is passed over" {
  picky = applicant("ann", 2010, ["gone", "full", "full", "yoga"])
  expect outcome([picky], [("full", 0), ("yoga", 1)]) == ["ann: yoga"]
  expect outcome([picky], []) == ["ann: -"]
  expect outcome([], [("yoga", 1)]).is_empty()
}

type Sport = yoga | spin | boxing
type Year = Int where 2020 <= it <= 2023

test "a newcomer never costs an earlier member their class" (
  wishes: List<(Year, List<Sport>)>,
  newcomer_wants: List<Sport>,
) {
  places: List<(Text, Size)> = [("yoga", 1), ("spin", 2), ("boxing", 3)]
  var applicants = List<Applicant>()
  for i, (year, sports) in wishes {
    applicants.push(applicant("{i}", year, sports.map(it => Text(it.name))))
  }

  without = outcome(applicants, places)
  applicants.insert(0, applicant("new", 2024, newcomer_wants.map(it => Text(it.name))))
  expect outcome(applicants, places)[..without.size] == without
}

// This is several times a large gym's regulars, and they all rank every class in the same order,
// which is the most work for the check that runs when a matching is published.
test "a thousand members are matched and checked" {
  set_time_limit(120s)
  ids = List.filled_by(20, i => "0668a13e0953f04a74e6e8adca875f{i}")
  places = places_of(ids.map(id => (copy id, Size(25))))
  placements = place_all(List.filled_by(1000, i => applicant("{i}", 3000 - i, ids)), places)
  expect fairness.is_fair(placements, places)
  expect placements
      .filter(it => it.class_id is not none)
      .map(it => it.applicant.id.to_int() else 0)
      .min()
    == 500
}
