// Runs the real main on a simulated machine, for the tests in end_to_end/. The machine has the
// files `job` and `mailing`.
import server/scenarios { CommandResult }
import ./job_files { JobFile }
import ./samples

pub const commands_without_mix: List<Text> = [
  "compare job mailing",
  "manifest job mailing",
  "manifest job mailing --layout current",
  "pages job mailing A",
  "pages job mailing A --layout current",
]

pub const commands_with_mix: List<Text> = [
  "mix job mailing",
  "manifest job mailing --mix",
  "pages job mailing A --mix",
]

pub const every_command = commands_without_mix + commands_with_mix

fn with_texts(job: Str, mailing: Str, scene: fn()) {
  scenarios.run(main, autostart: false, files: [("job", job), ("mailing", mailing)], scene)
}

pub fn with_files(job: JobFile, mailing: Str, scene: fn()) {
  with_texts(job.text(), mailing, scene)
}

pub fn with_demo(scene: fn()) {
  with_texts(samples.demo_job_text, samples.demo_mailing, scene)
}

// Each statement has its id and tags, and its number of pages when an entry of 90 fills one.
pub fn long_statements(all: [(Str, Int)]) -> Text {
  all.map(((head, page_count)) => "{head} | 10:{" 90".repeat(page_count)}\n").join("")
}

pub fn printed(text: Str) -> CommandResult { CommandResult { stdout: "{text}\n" } }

pub fn refused(exit_code: u8, message: Str) -> CommandResult {
  CommandResult { exit_code, stderr: "postplan: {message}\n" }
}
