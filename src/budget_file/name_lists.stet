// Reads lines that list names, and holds the costs to the lists at the top of the budget file.
import /src/budget { Item, Name }
import /src/mistake { Mistake }
import /src/values
import ./cost_section { TypedItem }
import ./layout { Entry }

// A name in a list, and the line that it's on.
pub data Mention { name: Name, line: Int }

pub spec fn has_name(list: Str, key: Text) -> Bool {
  values.names(list) returns names and any name in names { name.key == key }
}

// Whether `keys` has the names on all of the lines that have this label, and no others.
pub spec fn has_every_list(keys: [Text], entries: [Entry], label: Str) -> Bool {
  every key: Text {
    keys.has(key) == any entry in entries { entry.label == label and has_name(entry.value, key) }
  }
}

// Returns the names on all of the lines that have this label.
pub fn mentions(entries: [Entry], label: Str) -> List<Mention> {
  claim if succeeds {
    has_every_list(result.map(each => each.name.key), entries, label)
      and (result.size > 0) == layout.has_label(entries, label)
  }

  var found = List<Mention>()
  for entry in entries {
    if entry.label == label {
      found += entry.read(values.names).map(name => Mention { name, line: entry.line })
    }
  }

  found
}

// The first mention of each name, by its key. It's empty if the budget has no such list.
type Listed = Map<Text, Mention>

fn allows(listed: Listed, key: Text) -> Bool { listed.is_empty() or listed.has(key) }

// Whether there's no list with this label, or else one of its lines has this name.
spec fn is_allowed(opening: [Entry], label: Str, key: Text) -> Bool {
  (every entry in opening { entry.label != label })
    or any entry in opening { entry.label == label and has_name(entry.value, key) }
}

pub spec fn keeps_to_lists(item: Item, opening: [Entry]) -> Bool {
  is_allowed(opening, "categories", item.category.key)
    and is_allowed(opening, "projects", item.project.key)
}

fn read_list(opening: [Entry], label: Str) -> Listed {
  claim if succeeds {
    every key: Text { allows(result, key) == is_allowed(opening, label, key) }
  }

  var listed = Listed()
  all = mentions(opening, label)
  for done, mention in all {
    invariant every key: Text {
      listed.has(key) == all[..done].map(each => each.name.key).has(key)
    }

    _ = listed.get_or_insert(mention.name.key, mention)
  }

  listed
}

pub data Lists { categories: Listed = Map(), projects: Listed = Map() }

pub spec fn Lists.admits(self, item: Item) -> Bool {
  (@categories.size == 0 or @categories.has(item.category.key))
    and (@projects.size == 0 or @projects.has(item.project.key))
}

pub fn read_lists(opening: [Entry]) -> Lists {
  claim if succeeds {
    every item: Item { result.admits(item) == keeps_to_lists(item, opening) }
  }

  Lists { categories: read_list(opening, "categories"), projects: read_list(opening, "projects") }
}

// Whether either list has the name, spelled in just this way.
pub spec fn Lists.has(self, name: Name) -> Bool {
  @categories.get(name.key)?.name.text == name.text
    or @projects.get(name.key)?.name.text == name.text
}

// Returns the name as it's first listed, on either list.
pub fn Lists.spelling(self, key: Text) -> Text? {
  [@categories.get(key), @projects.get(key)]
    .filter_map(each => each)
    .min_by(mention => mention.line)?.name.text
}

// A misspelled category or project would be a new one, which no exclusion matches.
pub fn Lists.refuse_unlisted(self, items: [TypedItem]) {
  // The lists refuse a budget exactly when one of its costs isn't on them.
  claim succeeds == every typed in items { @admits(typed.item) }

  for typed in items {
    item = typed.item
    if not allows(@categories, item.category.key) {
      unlisted = "\"{item.category.text}\" isn't on your list of categories"
      line = typed.category_line else fail Mistake {
        line: typed.name_line,
        message: "{unlisted}, so list it or give it a \"category:\" line",
      }

      fail Mistake { line, message: unlisted }
    }

    if not allows(@projects, item.project.key) {
      fail Mistake {
        line: typed.project_line,
        message: "\"{item.project.text}\" isn't on your list of projects",
      }
    }
  }
}
