// What the tests of whole runs share. `with_tool` is in main.tests, which alone can name `main`.
import server/scenarios { CommandResult, read_file, run_command, write_file }

// A budget is written from parts, each of which is one or more of its lines.
pub fn cost(name: Str, project: Str, amounts: Str, category: Str = "") -> Text {
  category_line = if category.is_empty() { "" } else { "category: {category}\n" }
  "cost: {name}\nproject: {project}\n{category_line}{amounts}"
}

pub fn funder(name: Str, period: Str, terms: [Str]) -> Text {
  "funder: {name}\nperiod: {period}\n{terms.join("\n")}"
}

// Line 1 names the charity, so the parts begin on line 2.
pub fn budget_text(parts: [Str]) -> Text { "charity: Oak\n{parts.join("\n")}\n" }

pub fn run_round(number: Int, parts: [Str]) -> CommandResult {
  write_file("budget.txt", budget_text(parts))
  run_command("budget.txt --out round-{number}")
}

pub fn print_sheet(parts: [Str]) -> CommandResult {
  write_file("budget.txt", budget_text(parts))
  run_command("budget.txt")
}

pub fn printed(text: Str) -> CommandResult { CommandResult { stdout: "{text}\n" } }

pub fn refusal(message: Str) -> CommandResult {
  CommandResult { exit_code: 1, stderr: "recast: {message}\n" }
}

pub fn saved_text(path: Str) -> Text { read_file(path) else panic("the file was saved") }

pub const from_first = "sent: round-1"
