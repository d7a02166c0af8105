// Leaves expected findings out of the report. This comes after the survey, so it never changes who
// owns an entry, or whether a branch collapses.
import glob
import ./findings { Finding }
import ./tree { Tree }

pub data BadPattern { message: Text }

pub type Ignored { patterns: List<glob.Pattern> }

// A pattern that doesn't begin with a slash matches at any depth.
pub fn Ignored.new(tree: Tree, patterns: [Text]) -> Ignored {
  var parsed = List<glob.Pattern>()
  for given in patterns {
    pattern = given.trim_suffix("/")
    if pattern.is_empty() {
      fail BadPattern { message: "--ignore: the pattern names nothing" }
    }

    for spelling in spellings(tree, pattern) {
      // Without the dot, a glob that's a single name would match at any depth.
      for text in ["./{spelling}", "./{spelling}/**"] {
        parsed.push(glob.Pattern.read(text, glob.Options {}) catch e {
          fail BadPattern { message: "--ignore {given}: {e.kind.message}" }
        })
      }
    }
  }

  Ignored { patterns: parsed }
}

pub fn Ignored.drop_from(self, edit found: List<Finding>) {
  claim every finding in found { (old found).has(finding) }

  // Nothing is dropped unless a pattern matches it, and what wasn't read never is.
  claim every finding in old found {
    if finding.kind is :unread | :unchecked or not @has(finding.path) { found.has(finding) }
  }

  found.retain(finding => not (finding.kind.can_be_ignored and @has(finding.path)))
}

// Whether the path, or a folder above it, matches a pattern.
fn Ignored.has(self, path: Str) -> Bool { @patterns.any(pattern => pattern.matches(path)) }

const wildcards = ascii_set(`*?[{\`)

// Findings have paths that pass through no link, so a pattern's leading folders are resolved too.
fn spellings(tree: Tree, pattern: Str) -> List<Text> {
  if not pattern.starts_with("/") { return ["**/{pattern}"] }

  relative = pattern[pattern.skip(0, "/")..]
  var found: List<Text> = [relative]
  for end in 1..=relative.size {
    if end < relative.size and relative[end] != '/' { continue }
    if relative[..end].find_in(wildcards) is not none { break }
    :found(folder) = tree.resolve("{relative[..end]}/").end else break
    spelling = "{glob.escape(tree.path_of(folder)[1..])}{relative[end..]}".trim_prefix("/")
    if not spelling.is_empty() { found.push_unique(spelling) }
  }

  found
}
