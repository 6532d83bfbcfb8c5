import ./jobs { max_price }
import ./samples { Drawn, drawn_jobs, job, ladder_of, packaged_jobs, workload_of }
import ./search { Search }
import ./slow_joining { slow_cheapest }

fn expect_cheapest(ladder: Ladder, dues: [Size], shortest: Size, longest: Size) {
  way_in = cheapest_way_in(ladder, dues, shortest, longest)
  firsts = List.filled_by(longest - shortest + 1, i => shortest + i)
  expect slow_cheapest(ladder, dues.map(due => Int(due)), firsts)
    == (way_in.wait, way_in.wait + way_in.visits_before_largest * ladder.base())
}

test "the way in is the cheapest of all, and of those from a chosen day" (
  drawn: [Drawn; 5],
  is_packaged: Bool,
  shares: [u8; 5],
  pick: u8,
  day: u8,
) {
  work = workload_of(if is_packaged { packaged_jobs(drawn) } else { drawn_jobs(drawn) })
  ladder = Search(work, false).ladder_on(1 + pick % work.first_deadline())
  dues = List.filled_by(5, i => Size(shares[i] % (ladder.placed[i].limit + 1)))
  longest = longest_wait(ladder, dues)
  expect_cheapest(ladder, dues, 0, longest)
  expect_cheapest(ladder, dues, day % (longest + 1), day % (longest + 1))
}

test "so it is when three jobs are inside one another, whenever they're due" {
  list = [job(0, 2, 5), job(1, 4, 10, 2), job(2, 8, 50, 3), job(3, 16, each(51, 400))]
  ladder = ladder_of(workload_of(list), 2, [2, 2, 2])
  dues: List<Size> = [2, each(1, 2, 4), each(0, 3, 4, 7), each(2, 5, 6, 11, 16)]
  expect_cheapest(ladder, dues, 0, longest_wait(ladder, dues))
}

test "a tie goes to the later first visit, and then to the later largest service" {
  ladder = ladder_of(workload_of([job(1, 10, 0), job(2, 40, 0)], visit_cost: 0), 10, [4])
  expect cheapest_way_in(ladder, [7, 40], 0, 7) == WayIn { wait: 7, visits_before_largest: 3 }
}

test "the dearest jobs on the longest ladder are priced without overflow" {
  list = List.filled_by(100, id => job(id, if id == 0 { 7300 } else { 1 }, max_price))
  ladder = ladder_of(workload_of(list, visit_cost: max_price), 1, [7300])
  dues = ladder.placed.map(item => Size(item.limit))
  expect cheapest_way_in(ladder, dues, 0, 1) == WayIn { wait: 1, visits_before_largest: 7299 }
}
