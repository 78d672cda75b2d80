import sim
import ./samples

test "a choice doesn't depend on the statements that came before" (_run: u16) {
  (job, mix) = samples.any_mix()
  var chooser = Chooser(job, mix), tag_sets = List<List<Size>>()
  for lane in 0..lane_count {
    tag_sets.push(samples.any_tags(job))
    chooser.learn(tag_sets)
    tag_set = Sim.below(tag_sets.size)
    pages = mix.map(_ => u32(sim.one_of([1, 2, 0, 7, 8, 70])))
    choice = chooser.choose(u32(tag_set), pages.map(count => [count; lane_count]), lane)
    expect choice?.member == mixes.choose_by_pages(job, mix, tag_sets[tag_set], pages)
  }
}
