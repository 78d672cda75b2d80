// The rule that gives each statement one of a mix's layouts. A layout is known by its position in
// the mix, and has no cost for a statement that it can't send.
import ./envelopes { Amount, amount_of }
import ./job as jobs { Job, Layout, Member, Mix }
import ./pages
import ./statements { Statement }
import ./totals { Totals }

pub const house = 0

// What a mailing is printed under.
pub type Layouts = one(Layout) | mixed(Mix)

// One layout counts as a house with no fallbacks.
pub fn Layouts.members(self) -> Mix {
  match self {
    :one(layout) => [Member { layout }]
    :mixed(mix) => mix
  }
}

pub fn Layouts.list(self) -> List<Layout> { @members().map(member => member.layout) }

// A statement's materials and postage. Leaflets never change those, so only its notices matter.
pub fn cost_under(job: Job, layout: Layout, notices: [Size], page_count: Size) -> Amount? {
  claim (result is not none) == (page_count > 0 and job.can_mail(layout, notices))
  claim if result is some(cost) {
    job.pack(layout, notices, page_count) is some(listed)
      and i128(cost)
        == layout.sheet_price.units * listed.sum(piece => piece.contents.sheets)
          + listed.sum(piece => piece.envelope.price.units)
          + listed.sum(piece => piece.postage.units)
  }

  pieces = try job.pack(layout, notices, page_count)
  Totals.of(layout, page_count, pieces).cost()
}

spec fn is_barred(member: Member, tags: [Size]) -> Bool {
  any tag in tags { member.not_for.has(tag) }
}

// The layout that a statement has once it has considered this many.
spec fn chosen_among(mix: [Member], tags: [Size], costs: [Amount?], count: Int) -> Int? {
  if count <= 0 or count > min(mix.size, costs.size) { return none }

  next = count - 1
  so_far = chosen_among(mix, tags, costs, next)
  cost = costs[next] else return so_far
  if is_barred(mix[next], tags) { return so_far }

  held = so_far else return next
  some(some(held_cost)) = costs.get(held) else return next
  saving = i128(held_cost) - i128(cost)
  if saving > 0 and saving >= mix[next].min_saving.units { next } else { so_far }
}

// Takes a statement's cost under each layout. Returns none if it can't be sent.
pub fn choose(mix: Mix, tags: [Size], costs: [Amount?]) -> Size? {
  require costs.size == mix.size
  claim result == chosen_among(mix, tags, costs, mix.size)

  // No statement gets a layout that can't send it, or one that its tags bar.
  claim if result is some(chosen) {
    chosen < mix.size and costs[chosen] is not none and not is_barred(mix[chosen], tags)
  }

  // None is held back if it could have gone.
  claim if result is none {
    every at, member in mix { costs[at] is none or is_barred(member, tags) }
  }

  // One that the house can send only leaves it for a saving, of at least its fallback's minimum.
  claim if costs[house] is some(usual) and result is some(chosen) and chosen != house {
    costs[chosen] is some(cost)
      and cost < usual
      and i128(usual) - i128(cost) >= mix[chosen].min_saving.units
  }

  var held: Size? = none, held_cost: Amount = 0
  for at, member in mix {
    invariant held == chosen_among(mix, tags, costs, at)
    invariant if held is some(so_far) { so_far < at and costs[so_far] == held_cost }

    cost = costs[at] else continue
    is_worthwhile =
      held is none or (cost < held_cost and held_cost - cost >= amount_of(member.min_saving))
    if is_worthwhile and not member.not_for.any(tag => tags.has(tag)) {
      (held, held_cost) = (at, cost)
    }
  }

  held
}

// Takes a statement's count of pages under each layout, which is 0 if it can't be laid out.
pub fn choose_by_pages(job: Job, mix: Mix, tags: [Size], page_counts: [u32]) -> Size? {
  notices = job.notices_among(tags)
  costs = List.filled_by(mix.size, at => cost_under(job, mix[at].layout, notices, page_counts[at]))
  choose(mix, tags, costs)
}

// Chooses for one statement by itself, with the plain paginator.
pub fn choose_for(job: Job, mix: Mix, statement: Statement) -> Size? {
  page_counts = mix.map(member => {
    u32(pages.paginate(statement, job.rules, member.layout.geometry)?.size else 0)
  })

  choose_by_pages(job, mix, statement.tags, page_counts)
}
