// The postplan command. Only this module reads files or prints.
import cli
import io
import system
import ./comparison
import ./job as jobs { Job, Layout }
import ./manifest
import ./pages
import ./report
import ./statements { Statement }

// Finds the layout that mails a run of statements for the least paper and postage.
type Command =
  // rank the layouts by what the mailing would cost
  | compare(job: cli.File, mailing: cli.FileOrDash, Listing)
  // list what goes into each envelope, as CSV
  | manifest(job: cli.File, mailing: cli.FileOrDash, LayoutChoice)
  // show where one statement's pages break
  | pages(job: cli.File, mailing: cli.FileOrDash, id: Text, LayoutChoice)

data Listing {
  top: Size = 10,  // list this many layouts
}

data LayoutChoice {
  layout: Text?,  // use this layout instead of the best
}

Command is cli.Cli
Listing is cli.Cli
LayoutChoice is cli.Cli { layout as "--layout NAME" }

// Each case holds the message for the user.
type Failure = rules_broken(Text) | bad_input(Text) | output_lost(Text)

const all_ruled_out = "every layout is ruled out"

fn read_inputs(job_file: cli.File, mailing_file: cli.FileOrDash) -> (Job, List<Statement>) {
  {
    job = jobs.parse(io.reader(job_file.path()).read_all())
    text = io.reader_or_stdin(mailing_file.path()).read_all()
    (job, statements.parse(text, job.inserts.map(insert => insert.name)))
  } catch e {
    fail Failure.bad_input(match e {
      io.Error(error) => "{error}"
      jobs.BadJob(bad) => "{job_file.text()}: {bad.message}"
      statements.BadLine(bad) =>
        "{mailing_file.text()}:{bad.line}:{bad.column}: {bad.problem.message}"
    })
  }
}

fn print(text: Str) {
  io.with_stdout(add => add(text)) catch e {
    fail Failure.output_lost("the output is incomplete: {e.text()}")
  }
}

fn chosen_layout(job: Job, mailing: [Statement], choice: LayoutChoice) -> Layout {
  if choice.layout is some(name) {
    return job.layouts.first_where(layout => layout.name == name)
      else fail Failure.bad_input("the job has no layout named {name}")
  }

  ranked = comparison.ranking(comparison.compare(job, mailing))
  job.layouts[ranked.first() else fail Failure.rules_broken(all_ruled_out)]
}

fn show_comparison(job: Job, mailing: [Statement], listing: Listing) {
  totals = comparison.compare(job, mailing)
  print(report.compared(job, mailing, totals, listing.top))
  if not totals.any(each => each.is_usable()) { fail Failure.rules_broken(all_ruled_out) }
}

// Prints nothing unless every statement can be sent, so that a part can't be taken for the whole.
fn show_manifest(job: Job, mailing: [Statement], layout: Layout) {
  totals = comparison.compare(Job { ..job, layouts: [layout] }, mailing)[0]
  if not totals.is_usable() {
    fail Failure.rules_broken(report.why_ruled_out(layout, totals, mailing))
  }

  print(manifest.header)
  for part in manifest.rows(job, layout, mailing) { print(part) }
}

fn show_pages(job: Job, mailing: [Statement], id: Str, layout: Layout) {
  found = mailing.filter(statement => statement.id == id)
  if found.is_empty() { fail Failure.bad_input("the mailing has no statement {id}") }
  for statement in found {
    laid_out = pages.paginate(statement, job.rules, layout.geometry)
      else fail Failure.rules_broken("{layout.name}: {report.unprintable}, in {id}")
    print(report.page_breaks(id, layout, laid_out))
  }
}

fn run(command: Command) {
  match command {
    :compare(job_file, mailing_file, listing) => {
      (job, mailing) = read_inputs(job_file, mailing_file)
      show_comparison(job, mailing, listing)
    }
    :manifest(job_file, mailing_file, choice) => {
      (job, mailing) = read_inputs(job_file, mailing_file)
      show_manifest(job, mailing, chosen_layout(job, mailing, choice))
    }
    :pages(job_file, mailing_file, id, choice) => {
      (job, mailing) = read_inputs(job_file, mailing_file)
      show_pages(job, mailing, id, chosen_layout(job, mailing, choice))
    }
  }
}

fn report_error(exit_code: u8, message: Str) -> u8 {
  io.report(exit_code, "postplan: {system.unquoted_line(message)}")
}

fn main() -> u8 {
  command = cli.read<Command>("postplan") catch e { return cli.report(e) }
  run(command) catch failure {
    return match failure {
      :rules_broken(message) => report_error(1, message)
      :bad_input(message) => report_error(2, message)
      :output_lost(message) => report_error(3, message)
    }
  }

  0
}
