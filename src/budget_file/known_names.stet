// The names that the costs have, and the rules for how a funder's terms may refer to them.
import /src/budget { Name }
import /src/document
import /src/mistake { Mistake }
import /src/values
import ./cost_section { TypedItem }
import ./layout { Entry }
import ./name_lists { Lists, Mention, has_name }

pub type KnownNames {
  spellings: Map<Text, Text> = Map(),  // for every name's key, how it was first typed
  projects: Set<Text> = Set(),         // the keys that are those of projects
  by_outline: Map<Text, Name> = Map(),
  ambiguous: Map<Text, Text> = Map(),  // for each key that no heading may use, the reason
}

pub fn KnownNames.new(items: [TypedItem]) -> KnownNames {
  var known = KnownNames {}
  for typed in items {
    item = typed.item
    known.projects.add(item.project.key)
    for name in [item.name, item.category, item.project] {
      known.refuse_near_miss(typed.name_line, name)
      known.by_outline[name.outline()] = name
      _ = known.spellings.get_or_insert(name.key, name.text)
    }
  }

  known.ambiguous = find_ambiguous(items, known.projects)
  known
}

// If "Part time" were taken for a new name, an exclusion of "Part-time" would miss its costs.
pub fn KnownNames.refuse_near_miss(self, line: Int, name: Name) {
  if @by_outline.get(name.outline()) is some(known) and known.key != name.key {
    fail Mistake {
      line,
      message: "\"{name.text}\" differs from \"{known.text}\" only in spacing, punctuation or accents, so retype one of them",
    }
  }
}

// A heading that names a category or a project would also take a cost outside it that has that
// name, or whose category does. That could move the cost out from under an overhead heading.
fn find_ambiguous(items: [TypedItem], projects: Set<Text>) -> Map<Text, Text> {
  // A cost that's only its own category doesn't stop other costs from having its name.
  var categories = Set<Text>()
  for typed in items {
    if typed.category_line is not none { categories.add(typed.item.category.key) }
  }

  var reasons = Map<Text, Text>()
  for typed in items {
    item = typed.item
    cost = document.item_name(item)
    if categories.has(item.name.key) and item.category.key != item.name.key {
      _ = reasons.get_or_insert(
        item.name.key,
        "\"{item.name.text}\" could mean the cost {cost}, or a category that it isn't in",
      )
    }

    for (name, meaning) in [
      (item.name, "the cost {cost}"),
      (item.category, "the category of {cost}"),
    ] {
      if projects.has(name.key) and item.project.key != name.key {
        _ = reasons.get_or_insert(
          name.key,
          "\"{name.text}\" could mean {meaning}, or a project that it isn't in",
        )
      }
    }
  }

  reasons
}

pub fn KnownNames.refuse_ambiguous(self, line: Int, key: Text) {
  if @ambiguous.get(key) is some(reason) {
    fail Mistake { line, message: "{reason}, so rename one of them" }
  }
}

// What a name in a funder's terms may stand for.
pub table Kind | words: Str {
  anything     | "cost, category or project"
  project      | "project"
}

pub fn Kind.none_called(self, name: Str) -> Text { "no {@words} is called \"{name}\"" }

pub fn KnownNames.has(self, kind: Kind, key: Text) -> Bool {
  match kind {
    :anything => @spellings.has(key)
    :project => @projects.has(key)
  }
}

pub spec fn KnownNames.has_all(self, keys: [Text]) -> Bool {
  every key in keys { @spellings.has(key) }
}

// An unknown name is a mistake, because a misspelled one would match nothing.
pub fn KnownNames.keys_in(self, entry: Entry, list: Str, kind: Kind) -> List<Text> {
  claim if succeeds {
    every key: Text { result.has(key) == has_name(list, key) }
  }

  claim if succeeds {
    every key in result {
      match kind {
        :anything => @spellings.has(key)
        :project => @projects.has(key)
      }
    }
  }

  names = entry.read(_ => values.names(list))
  if names.first_where(name => not @has(kind, name.key)) is some(unknown) {
    fail entry.mistake(kind.none_called(unknown.text))
  }

  names.map(name => name.key)
}

// The costs' spelling comes first, so that a list can't change a page.
spec fn is_spelled_right(name: Name, known: KnownNames, lists: Lists) -> Bool {
  if known.spellings.get(name.key) is some(text) { name.text == text } else { lists.has(name) }
}

// An exclusion may come before its costs, if it's listed. Any other name is taken for a
// misspelling, which would exclude nothing.
pub fn KnownNames.exclusion(self, typed: Mention, lists: Lists) -> Name {
  claim if succeeds {
    result.key == typed.name.key and is_spelled_right(result, self, lists)
  }

  key = typed.name.key
  if @spellings.get(key) is some(text) { return Name { text, key } }
  text = lists.spelling(key)
    else fail Mistake { line: typed.line, message: Kind.anything.none_called(typed.name.text) }
  @refuse_near_miss(typed.line, typed.name)
  Name { text, key }
}
