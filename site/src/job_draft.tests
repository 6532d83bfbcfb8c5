import json
import ./examples { Example }

test "a job that's opened and saved stays as it was" {
  before = each(Example.city, Example.school, Example.coach).sheet().jobs
  var jobs = copy before
  for job in before.all { JobDraft.of(job, before).save_to(edit jobs) }
  expect jobs == before
}

test "each mistake is pinned on its field" {
  var jobs = Example.city.sheet().jobs
  good = JobDraft { name: "Wipers", limits: ["", "", "6"], price: "30" }
  expect JobDraft { ..good, name: " " }.save_to(edit jobs) fails Mistake { field: :name, .. }
  expect JobDraft { ..good, name: "chassis LUBE" }.save_to(edit jobs) fails Mistake {
    field: :name,
    ..,
  }

  expect JobDraft { ..good, limits: ["", " ", ""] }.save_to(edit jobs) fails Mistake {
    field: :limit(:miles),
    ..,
  }

  expect JobDraft { ..good, limits: ["", "0", "6"] }.save_to(edit jobs) fails Mistake {
    field: :limit(:hours),
    ..,
  }

  expect JobDraft { ..good, price: "" }.save_to(edit jobs) fails Mistake { field: :price, .. }
  expect JobDraft { ..good, included_in: 77 }.save_to(edit jobs) fails Mistake {
    field: :included_in,
    ..,
  }

  expect jobs == Example.city.sheet().jobs
}

test "a new job neither replaces nor includes one from a file, whatever ids the file has" {
  ids = each(`"id":1,"included_in":2`, `"id":72057594037927936,"included_in":1`)
  var jobs =
    json.decode<Jobs>(`{"all":[{` + ids + `,"name":"Oil","limits":{"months":3},"price":50}]}`)
  JobDraft { name: "Brakes", limits: ["", "", "6"], price: "300" }.save_to(edit jobs)
  expect jobs.all.map(job => job.name) == ["Oil", "Brakes"]
  expect jobs.around(jobs.all[0]) is none
}
