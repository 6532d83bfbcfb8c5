import ./examples { Example }

test "a job that's opened and saved stays as it was" {
  before = each(Example.city, Example.school, Example.coach).sheet().jobs
  var jobs = copy before
  for job in before.all { Draft.of(job).save_to(edit jobs) }
  expect jobs == before
}

test "each mistake is pinned on its field" {
  var jobs = Example.city.sheet().jobs
  good = Draft { name: "Wipers", limits: ["", "", "6"], price: "30" }
  expect Draft { ..good, name: " " }.save_to(edit jobs) fails Mistake { field: :name, .. }
  expect Draft { ..good, name: "chassis LUBE" }.save_to(edit jobs) fails Mistake {
    field: :name,
    ..,
  }

  expect Draft { ..good, limits: ["", " ", ""] }.save_to(edit jobs) fails Mistake {
    field: :limit(:miles),
    ..,
  }

  expect Draft { ..good, limits: ["", "0", "6"] }.save_to(edit jobs) fails Mistake {
    field: :limit(:hours),
    ..,
  }

  expect Draft { ..good, price: "" }.save_to(edit jobs) fails Mistake { field: :price, .. }
  expect Draft { ..good, included_in: 77 }.save_to(edit jobs) fails Mistake {
    field: :included_in,
    ..,
  }

  expect jobs == Example.city.sheet().jobs
}
