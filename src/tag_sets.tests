import ./samples

const overdraft = 1
const loan = 2

test "sets with the same notices are of one class, whichever scan they come in" {
  job = samples.demo_job()
  all: List<List<Size>> = [[loan], [overdraft], [], [overdraft, loan]]
  var tag_sets = TagSets(job)
  tag_sets.learn(all[..2])
  expect tag_sets.class_of(1) == 1

  tag_sets.learn(all)
  expect List.filled_by(4, number => tag_sets.class_of(number)) == [0, 1, 0, 1]
  expect tag_sets.all == all and tag_sets.classes == [all[2], all[1]]
}
