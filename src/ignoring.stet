// Leaves expected findings out of the report. This comes after the survey, so it never changes who
// owns an entry, or whether a branch collapses.
import glob
import ./findings { Finding }
import ./tree { Id, Tree }

pub data BadPattern { message: Text }

pub type Ignored { patterns: List<glob.Pattern> }

// A pattern that doesn't begin with a slash matches at any depth.
pub fn Ignored.new(tree: Tree, patterns: [Text]) -> Ignored {
  var parsed = List<glob.Pattern>()
  for given in patterns {
    pattern = given.trim_suffix("/")
    if pattern.is_empty() {
      fail BadPattern { message: "--ignore: the pattern names nothing" }
    }

    for spelling in spellings(tree, pattern) {
      // Without the dot, a glob that's a single name would match at any depth.
      for text in ["./{spelling}", "./{spelling}/**"] {
        parsed.push(glob.Pattern.read(text, glob.Options {}) catch e {
          fail BadPattern { message: "--ignore {given}: {e.kind.message}" }
        })
      }
    }
  }

  Ignored { patterns: parsed }
}

spec fn Ignored.covers(self, tree: Tree, id: Id) -> Bool {
  tree.path_of(id) returns _ and @has(tree.path_of(id)) returns _ and @has(tree.path_of(id))
}

spec fn is_all_read(tree: Tree, top: Int) -> Bool {
  every id, entry in tree.entries { entry.gap is none or not tree.is_within(id, top) }
}

// Whether it's a folder that was read in full, isn't empty, and holds only what's ignored.
spec fn Ignored.fills(self, tree: Tree, folder: Int) -> Bool {
  decreases max(tree.entries.size - folder, 0)

  0 <= folder < tree.entries.size
    and tree.entries[folder].shape is :folder
    and is_all_read(tree, folder)
    and (any id in folder + 1..tree.entries.size { tree.entries[id].parent == folder })
    and every id in folder + 1..tree.entries.size {
      tree.entries[id].parent != folder or @covers(tree, id) or @fills(tree, id)
    }
}

pub fn Ignored.drop_from(self, tree: Tree, edit found: List<Finding>) {
  claim every finding in found { (old found).has(finding) }

  // A finding is dropped just if a pattern covers it, or it's a stray folder that's filled with
  // what's ignored. What wasn't read never is.
  claim every finding in old found {
    found.has(finding) == match finding.kind {
      :unread | :unchecked => true
      :unowned | :leftover => not (@has(finding.path) or @fills(tree, finding.entry))
      :missing | :altered | :uncertain | :skipped => not @has(finding.path)
    }
  }

  found.retain(finding => not (finding.kind.can_be_ignored and @has(finding.path)))
}

// Whether the path, or a folder above it, matches a pattern.
fn Ignored.has(self, path: Str) -> Bool { @patterns.any(pattern => pattern.matches(path)) }

const wildcards = ascii_set(`*?[{\`)

// Findings have paths that pass through no link, so a pattern's leading folders are resolved too.
fn spellings(tree: Tree, pattern: Str) -> List<Text> {
  if not pattern.starts_with("/") { return ["**/{pattern}"] }

  relative = pattern[pattern.skip(0, "/")..]
  var found: List<Text> = [relative]
  for end in 1..=relative.size {
    if end < relative.size and relative[end] != '/' { continue }
    if relative[..end].find_in(wildcards) is not none { break }
    :found(folder) = tree.resolve("{relative[..end]}/").end else break
    spelling = "{glob.escape(tree.path_of(folder)[1..])}{relative[end..]}".trim_prefix("/")
    if not spelling.is_empty() { found.push_unique(spelling) }
  }

  found
}
