// Names the files of one run. What's for funders is kept in a different folder from what isn't.
import unicode
import ./application_page
import ./budget { Budget, Funder }
import ./document { Block }
import ./gaps_page
import ./record { Record, Records }
import ./sharing { Outcome }

pub data File { path: Text, contents: Text }

// The folder that has the funder's page, if it gets one.
fn folder_for(funder: Funder) -> Str? {
  match funder.status {
    :planned => "applications"
    :pending(_) | :awarded(_, _) => "sent"
    :declined => none
  }
}

pub fn folders(funders: [Funder]) -> List<Text> {
  var all: List<Text> = ["applications", "private"]
  for funder in funders {
    if folder_for(funder) is some(name) { all.push_unique(name) }
  }

  all
}

// File systems allow 255 bytes, and some of them store an accent in more bytes than we do.
const max_stem_bytes = 80

fn stem(funder: Funder) -> Text {
  var spaced = ""
  for c in funder.name.key.chars {
    spaced.push_char(if unicode.is_letter(c) or c.is_digit() { c } else { ' ' })
  }

  words = spaced.first_bytes(max_stem_bytes).words().list()
  if words.is_empty() { "funder" } else { words.join("-") }
}

fn distinct_stems(funders: [Funder]) -> List<Text> {
  var taken = Set<Text>()
  for funder in funders {
    var candidate = stem(funder), number = 1
    while not taken.add(candidate) {
      number += 1
      candidate = "{stem(funder)}-{number}"
    }
  }

  taken.keys()
}

fn in_both_formats(path: Str, page: [Block]) -> List<File> {
  [
    File { path: "{path}.txt", contents: document.as_text(page) },
    File { path: "{path}.csv", contents: document.as_csv(page) },
  ]
}

pub fn files(whole: Budget, outcome: Outcome, records: Records) -> List<File> {
  var all = in_both_formats("private/gaps", gaps_page.page(whole, outcome, records))
  all.push(File { path: record.path, contents: Record(outcome.plan).encode() })
  for at, name in distinct_stems(whole.funders) {
    folder = folder_for(whole.funders[at]) else continue
    all += in_both_formats("{folder}/{name}", application_page.page(whole, outcome.plan, at))
  }

  all
}
