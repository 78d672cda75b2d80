// A job's layouts, arranged so that those with the same geometry are paginated together, and those
// with the same paper are priced together.
import ./job as jobs { Job, Layout }
import ./paginator as paginators { Paginator }

// The positions of the layouts that have one paper, and so cost the same for as many pages.
pub data Paper { sample: Layout, layouts: List<Size> = [] }

pub type Candidates {
  pub readonly job: Job,
  pub readonly paginator: Paginator,
  pub readonly papers: List<Paper>,
}

pub fn Candidates.new(job: Job) -> Candidates {
  var papers = Map<(Bool, Int, Int), Paper>()
  for position, layout in job.layouts {
    key = (layout.duplex, Int(layout.sheet_grams.units), Int(layout.sheet_price.units))
    papers.get_or_insert_by(key, () => Paper { sample: layout }).layouts.push(position)
  }

  paginator = Paginator(job.layouts.map(layout => layout.geometry))
  Candidates { job, paginator, papers: papers.values() }
}
