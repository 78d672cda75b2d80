const demo: [u8] = embed "../demo/job.json"

fn demo_plan() -> Plan {
  job = jobs.parse(demo)
  Plan(Job { ..job, layouts: job.layouts[..1] })
}

fn at_every_place(plan: Plan, pages: [u32; lane_count]) -> PageCounts {
  PageCounts.of(List.filled(plan.paginator.place_count, pages), plan.paginator.slot_count)
}

test "a bin can have more statements than 16 bits can count" {
  plan = demo_plan()
  var tally = Tally(plan)
  labels =
    List.filled(lane_count, Label { position: 0, tag_set: 0, class: tally.class_of(plan, []) })
  for _ in 0..2100 {
    tally.add_batch(plan, labels, at_every_place(plan, [3; lane_count]))
  }

  expect tally.finish(plan)[0].pages == 2100 * lane_count * 3
}

test "counts of pages that differ only above 16 bits are told apart" {
  plan = demo_plan()
  var tally = Tally(plan), pages = [u32(unprintable); lane_count]
  pages[0] = 65_536
  counts = at_every_place(plan, pages)
  class = tally.class_of(plan, [])
  tally.add_batch(plan, [7, 9].map(position => Label { position, tag_set: 0, class }), counts)
  totals = tally.finish(plan)[0]
  expect totals.pages == 65_536 and totals.unprintable == Rejects { count: 1, first: 9 }
}
