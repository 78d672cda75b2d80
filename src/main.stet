// The postplan command. Only this module opens files or prints.
import cli
import cores
import io
import system
import ./comparison
import ./job as jobs { Job, Layout, Mix }
import ./mailing as mailings { Mailing }
import ./manifest
import ./manifest/cells
import ./mix as mixes { Layouts }
import ./mix_summary
import ./pages
import ./report
import ./statements

// Finds the layout that mails a run of statements for the least paper and postage.
type Command =
  // rank the layouts by what the mailing would cost
  | compare(job: cli.File, mailing: cli.FileOrDash, Listing)
  // show what the mailing would cost under the job's mix of layouts
  | mix(job: cli.File, mailing: cli.FileOrDash)
  // list what goes into each envelope, as CSV
  | manifest(job: cli.File, mailing: cli.FileOrDash, LayoutChoice)
  // show where one statement's pages break
  | pages(job: cli.File, mailing: cli.FileOrDash, id: Text, LayoutChoice)

data Listing {
  top: Size = 10,  // list this many layouts
}

data LayoutChoice {
  layout: Text?,  // use this layout instead of the best
  mix: Bool,      // give each statement its own layout, from the job's mix
} where not mix or layout is none, "--mix can't be used with --layout"

Command is cli.Cli
Listing is cli.Cli
LayoutChoice is cli.Cli { layout as "--layout NAME" }

// Each case holds the message for the user.
type Failure = rules_broken(Text) | bad_input(Text) | output_lost(Text)

const all_ruled_out = "every layout is ruled out"

// This is about 100 KB of a manifest.
const parts_per_write = 4

fn open_mailing(path: Path?) -> Mailing {
  file = match path {
    some(named) => io.open(named)
    none => io.open_stdin() else return Mailing.in_memory(io.read_stdin())
  }

  // A pipe can only be read once, and a file such as those in /proc has more than its size says.
  stat = file.stat()
  if stat.kind is :file and stat.size > 0 { return Mailing.in_file(file, stat) }
  Mailing.in_memory(file.into_reader().read_all())
}

fn with_inputs(
  job_file: cli.File,
  mailing_file: cli.FileOrDash,
  show: fn(Job, Mailing) fails Failure | io.Error | statements.BadLine | statements.NoStatements,
) {
  {
    job = jobs.parse(io.reader(job_file.path()).read_all())
    show(job, open_mailing(mailing_file.path()))
  } catch e {
    fail match e {
      Failure(failure) => failure
      io.Error(error) => Failure.bad_input("{error}")
      jobs.BadJob(bad) => Failure.bad_input("{job_file.text()}: {bad.message}")
      statements.BadLine(bad) =>
        Failure.bad_input("{mailing_file.text()}:{bad.line}:{bad.column}: {bad.problem.message()}")
      statements.NoStatements(_) =>
        Failure.bad_input("{mailing_file.text()}: the mailing has no statements")
    }
  }
}

fn print(text: [u8]) {
  io.with_stdout(add => add(text)) catch e {
    fail Failure.output_lost("the output is incomplete: {e.text()}")
  }
}

fn mix_of(job: Job) -> Mix { job.mix else fail Failure.bad_input("the job has no mix") }

fn chosen_layout(job: Job, mailing: Mailing, choice: LayoutChoice) -> Layout {
  if choice.layout is some(name) {
    return job.layouts.first_where(layout => layout.name == name) else {
      _ = mailing.select(job.inserts, _ => false)  // A bad line is reported first.
      fail Failure.bad_input("the job has no layout named {name}")
    }
  }

  ranked = comparison.ranking(comparison.totals_by_layout(job, mailing))
  job.layouts[ranked.first() else fail Failure.rules_broken(all_ruled_out)]
}

fn chosen_layouts(job: Job, mailing: Mailing, choice: LayoutChoice) -> Layouts {
  if choice.mix { :mixed(mix_of(job)) } else { :one(chosen_layout(job, mailing, choice)) }
}

fn show_comparison(job: Job, mailing: Mailing, listing: Listing) {
  found = comparison.compare(job, mailing)
  print(report.compared(job, mailing, found, listing.top))
  if not found.totals.any(each => each.is_usable()) { fail Failure.rules_broken(all_ruled_out) }
}

fn show_mix(job: Job, mailing: Mailing) {
  mix = mix_of(job)
  found = mix_summary.summarize(job, mix, mailing)
  unsent_ids = mailing.ids_at(job.inserts, found.unsent)
  print(report.mixed(job, mix, found))
  for ids in unsent_ids { print(report.indented(ids)) }
  if found.unsent.size > 0 {
    fail Failure.rules_broken(report.why_unsent(found.unsent, mailing))
  }
}

fn why_no_manifest(job: Job, mailing: Mailing, layouts: Layouts) -> Text {
  match layouts {
    :one(layout) => {
      totals = comparison.totals_by_layout(Job { ..job, layouts: [layout] }, mailing)[0]
      report.why_ruled_out(layout, totals, mailing)
    }
    :mixed(mix) => report.why_unsent(mix_summary.summarize(job, mix, mailing).unsent, mailing)
  }
}

// Prints nothing unless every statement can be sent, so that a part can't be taken for the whole.
fn show_manifest(job: Job, mailing: Mailing, layouts: Layouts) {
  prepared = manifest.prepare(job, layouts, mailing)
    else fail Failure.rules_broken(why_no_manifest(job, mailing, layouts))

  // One core prints while the others write out the rows that come next.
  print(cells.header(layouts))
  runs = prepared.parts.chunks(parts_per_write).list()
  _ = cores.fold(
    runs,
    :in_order,
    0,
    parts => prepared.rows(parts),
    (edit _, take rows) => print(rows),
  )
}

fn show_pages(job: Job, mailing: Mailing, id: Str, layouts: Layouts) {
  found = mailing.select(job.inserts, other => other == id.bytes)
  if found.is_empty() { fail Failure.bad_input("the mailing has no statement {id}") }

  // These are all chosen first, so that a mix prints nothing unless each can be sent.
  chosen = found.map(statement => match layouts {
    :one(_) => 0
    :mixed(mix) => mixes.choose_for(job, mix, statement)
      else fail Failure.rules_broken("{report.unsendable} {id}")
  })

  listed = layouts.list()
  for at, statement in found {
    layout = listed[chosen[at]]
    laid_out = pages.paginate(statement, job.rules, layout.geometry)
      else fail Failure.rules_broken("{layout.name}: {report.unprintable}, in {id}")
    print(report.page_breaks(id, layout, laid_out))
  }
}

fn run(command: Command) {
  match command {
    :compare(job_file, mailing_file, listing) =>
      with_inputs(job_file, mailing_file, (job, mailing) => show_comparison(job, mailing, listing))
    :mix(job_file, mailing_file) => with_inputs(job_file, mailing_file, show_mix)
    :manifest(job_file, mailing_file, choice) => with_inputs(
      job_file,
      mailing_file,
      (job, mailing) => show_manifest(job, mailing, chosen_layouts(job, mailing, choice)),
    )
    :pages(job_file, mailing_file, id, choice) => with_inputs(
      job_file,
      mailing_file,
      (job, mailing) => show_pages(job, mailing, id, chosen_layouts(job, mailing, choice)),
    )
  }
}

fn report_error(exit_code: u8, message: Str) -> u8 {
  io.report(exit_code, "postplan: {system.unquoted_line(message)}")
}

fn main() -> u8 {
  command = cli.read<Command>("postplan") catch e { return cli.report(e) }
  run(command) catch failure {
    return match failure {
      :rules_broken(message) => report_error(1, message)
      :bad_input(message) => report_error(2, message)
      :output_lost(message) => report_error(3, message)
    }
  }

  0
}
