// A proof that a matching is fair says little unless `is_fair` rejects the unfair ones.

pub fn applicant(id: Str, year: Int, choices: List<Text>) -> Applicant {
  Applicant { id, joined: time.Date.of(year, 1, 1) else never, choices }
}

pub fn places_of(classes: [(Text, Size)]) -> Places { Map.of(classes, it => copy it) }

// Ann has been a member for longer. Both want yoga and then spin, and every class has one place.
fn is_fair_to_give(ann: Text?, bo: Text?, bo_joined: Int = 2020) -> Bool {
  placements = [
    Placement { applicant: applicant("bo", bo_joined, ["yoga", "spin"]), class_id: bo },
    Placement { applicant: applicant("ann", 2010, ["yoga", "spin"]), class_id: ann },
  ]

  is_fair(placements, places_of([("yoga", 1), ("spin", 1), ("boxing", 1)]))
}

test "only one matching is fair to two members who want the same classes" {
  ann: Text? = each(none, some("yoga"), some("spin"), some("boxing"), some("unlisted"))
  bo: Text? = each(none, some("yoga"), some("spin"), some("boxing"), some("unlisted"))
  expect is_fair_to_give(ann, bo) == (ann == "yoga" and bo == "spin")
}

test "either of two members who joined on the same day may have the better class" {
  expect is_fair_to_give("yoga", "spin", bo_joined: 2010)
  expect is_fair_to_give("spin", "yoga", bo_joined: 2010)
}

test "nobody is put in a class that they didn't rank, or that isn't on offer" {
  places = places_of([("yoga", 1)])
  expect not is_fair(
    [Placement { applicant: applicant("ann", 2010, []), class_id: "yoga" }],
    places,
  )
  gone = Placement { applicant: applicant("ann", 2010, ["gone"]), class_id: "gone" }
  expect not is_fair([gone], places)
}
