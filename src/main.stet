// recast BUDGET [--out FOLDER]
//
// Exits with 1 for a mistake in the budget or in a folder that it names, with 2 for a wrong option
// or a budget that can't be read, and with 3 if the output can't be written.
import cli
import file_trees
import io
import system
import ./budget { Budget, Sent }
import ./budget_file
import ./document
import ./gaps_page
import ./mistake { Mistake }
import ./outputs
import ./record { Record, Records }
import ./sharing

// Shares a charity's costs among its funders, and prints the private sheet of remaining gaps.
data Options {
  budget: cli.File,  // the file that describes the costs and the funders
  out: cli.File?,    // write the applications and the sheet to this new folder instead
}

Options is cli.Cli { budget as "BUDGET", out as "-o --out FOLDER" }

// A run changes no file except by saving one folder, which may not take the place of a full one.
claim never uses files except [
  io.is_within,
  io.read,
  io.read_text,
  file_trees.save_tree_with,
  file_trees.TreeWriter.add_folder,
  file_trees.TreeWriter.add_file,
]

claim before file_trees.save_tree_with(_, options, _) {
  not options.replace_target and options.durable and not file_trees.save_tree_with called
}

type Failure { exit_code: u8, message: Text }

fn refusal_of(mistake: Mistake) -> Failure {
  place = if mistake.line is some(line) { "line {line}: " } else { "" }
  Failure { exit_code: 1, message: place + mistake.message }
}

fn read_budget(path: Path) -> Budget {
  text = io.read_text(path) catch e { fail Failure { exit_code: 2, message: "{e}" } }
  budget_file.read(text)
}

// The budget is the user's own file, and she may keep her earlier rounds anywhere.
fn beside_budget(budget_path: cli.File, name: Str) -> Path {
  start = if name.starts_with("/") { "" } else { "{budget_path.setting().parent_folder()}/" }
  system.any_path("{start}{name}")
}

fn read_record(budget_path: cli.File, sent: Sent) -> Record {
  subject = "the record in \"{sent.folder}\""
  saved = io.read(beside_budget(budget_path, "{sent.folder}/{record.path}")) catch e {
    problem = if e.reason is :missing { "is missing" } else { "can't be read" }
    fail Mistake { line: sent.line, message: "{subject} {problem}: {e}" }
  }

  record.decode(saved) else fail Mistake { line: sent.line, message: "{subject} is damaged" }
}

fn read_records(budget_path: cli.File, whole: Budget) -> Records {
  var records = Records()
  for funder in whole.funders {
    sent = funder.status.sent() else continue
    if not records.has(sent.folder) { records[sent.folder] = read_record(budget_path, sent) }
  }

  records
}

// A folder that an application was sent from is only read, so nothing may be saved inside it.
fn refuse_inside_sent(out: Path, budget_path: cli.File, records: Records) {
  for folder, _ in records {
    is_inside = io.is_within(out, beside_budget(budget_path, folder)) catch e {
      fail Failure { exit_code: 3, message: "couldn't write the folder: {e}" }
    }

    if is_inside {
      fail Failure {
        exit_code: 3,
        message: "an application was sent from \"{folder}\", so name a new folder outside it.",
      }
    }
  }
}

// The folder appears whole or not at all, and never replaces one that has anything in it. So two
// runs' applications can't be mixed, and those that have been sent or edited are never lost.
fn save(folder: Path, subfolders: [Text], files: [outputs.File]) {
  options = system.TreeOptions { max_total_bytes: Size.largest(), allow_empty_target: true }
  file_trees.save_tree_with(folder, options, (edit tree) => {
    for name in subfolders { tree.add_folder(name) }
    for file in files { tree.add_file(file.path, fill: add => add(file.contents)) }
  }) catch e {
    advice = match e.code {
      "exists" => " Nothing is ever replaced, so name a new folder."
      "invalid" => " That path can't be used even if nothing is in it, so name a new folder."
      else => ""
    }

    fail Failure { exit_code: 3, message: "couldn't write the folder: {e.detail()}.{advice}" }
  }
}

fn print(text: Str, if_lost: Str) {
  io.with_stdout(add => add(text)) catch e {
    fail Failure { exit_code: 3, message: "{if_lost}: {e}" }
  }
}

fn run(options: Options) {
  whole = read_budget(options.budget.path())
  records = read_records(options.budget, whole)
  outcome = sharing.share_out(whole, records)
  if options.out is some(folder) {
    refuse_inside_sent(folder.path(), options.budget, records)
    save(folder.path(), outputs.folders(whole.funders), outputs.files(whole, outcome, records))
    print(
      "{gaps_page.summary(outcome)}\n",
      if_lost: "the folder was saved in full, but the summary couldn't be printed",
    )
  } else {
    print(
      document.as_text(gaps_page.page(whole, outcome, records)),
      if_lost: "the output is incomplete",
    )
  }
}

fn main() -> u8 {
  options = cli.read<Options>("recast") catch e { return cli.report(e) }
  run(options) catch e {
    failure = match e {
      Mistake(mistake) => refusal_of(mistake)
      Failure(other) => other
    }

    return io.report(failure.exit_code, "recast: {system.unquoted_line(failure.message)}")
  }

  0
}
