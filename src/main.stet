// The postplan command. Only this module reads files or prints.
import cli
import io
import system
import ./comparison
import ./job as jobs { Job, Layout }
import ./pages
import ./report
import ./statements { Statement }

// Finds the layout that mails a run of statements for the least paper and postage.
type Command =
  // rank the layouts by what the mailing would cost
  | compare(job: cli.File, mailing: cli.FileOrDash, Listing)
  // show where one statement's pages break
  | pages(job: cli.File, mailing: cli.FileOrDash, id: Text, LayoutChoice)

data Listing {
  top: Size = 10,  // list this many layouts
}

data LayoutChoice {
  layout: Text,  // use this layout
}

Command is cli.Cli
Listing is cli.Cli
LayoutChoice is cli.Cli { layout as "--layout NAME" }

// Each case holds the message for the user.
type Failure = rules_broken(Text) | bad_input(Text) | output_lost(Text)

const all_ruled_out = "every layout is ruled out"

fn read_inputs(job_file: cli.File, mailing_file: cli.FileOrDash) -> (Job, List<Statement>) {
  {
    job = jobs.parse(io.reader(job_file.path()).read_all())
    text = io.reader_or_stdin(mailing_file.path()).read_all()
    (job, statements.parse(text, job.inserts.map(insert => insert.name)))
  } catch e {
    fail Failure.bad_input(match e {
      io.Error(error) => "{error}"
      jobs.BadJob(bad) => "{job_file.text()}: {bad.message}"
      statements.BadLine(bad) =>
        "{mailing_file.text()}:{bad.line}:{bad.column}: {bad.problem.message}"
    })
  }
}

fn print(text: Str) {
  io.with_stdout(add => add(text)) catch e {
    fail Failure.output_lost("the output is incomplete: {e.text()}")
  }
}

fn chosen_layout(job: Job, choice: LayoutChoice) -> Layout {
  job.layouts.first_where(layout => layout.name == choice.layout)
    else fail Failure.bad_input("the job has no layout named {choice.layout}")
}

fn show_comparison(job: Job, mailing: [Statement], listing: Listing) {
  totals = comparison.compare(job, mailing)
  print(report.compared(job, mailing, totals, listing.top))
  if not totals.any(each => each.is_usable()) { fail Failure.rules_broken(all_ruled_out) }
}

fn show_pages(job: Job, mailing: [Statement], id: Str, layout: Layout) {
  found = mailing.filter(statement => statement.id == id)
  if found.is_empty() { fail Failure.bad_input("the mailing has no statement {id}") }
  for statement in found {
    laid_out = pages.paginate(statement, job.rules, layout.geometry)
      else fail Failure.rules_broken("{layout.name}: {report.unprintable}, in {id}")
    print(report.page_breaks(id, layout, laid_out))
  }
}

fn run(command: Command) {
  match command {
    :compare(job_file, mailing_file, listing) => {
      (job, mailing) = read_inputs(job_file, mailing_file)
      show_comparison(job, mailing, listing)
    }
    :pages(job_file, mailing_file, id, choice) => {
      (job, mailing) = read_inputs(job_file, mailing_file)
      show_pages(job, mailing, id, chosen_layout(job, choice))
    }
  }
}

fn report_error(exit_code: u8, message: Str) -> u8 {
  io.report(exit_code, "postplan: {system.unquoted_line(message)}")
}

fn main() -> u8 {
  command = cli.read<Command>("postplan") catch e { return cli.report(e) }
  run(command) catch failure {
    return match failure {
      :rules_broken(message) => report_error(1, message)
      :bad_input(message) => report_error(2, message)
      :output_lost(message) => report_error(3, message)
    }
  }

  0
}
