// Leaves expected findings out of the report. This comes after the survey, so it never changes who
// owns an entry, or whether a branch collapses.
import glob
import ./findings { Finding }
import ./tree { Entry, Id, Tree }

pub data BadPattern { message: Text }

pub type Ignored { patterns: List<glob.Pattern> }

// A pattern that begins with / or ./ matches from the root, and any other at any depth.
pub fn Ignored.new(tree: Tree, patterns: [Text]) -> Ignored {
  var parsed = List<glob.Pattern>()
  for given in patterns {
    pattern = (if given.starts_with("./") { given[1..] } else { given[..] }).trim_suffix("/")
    if pattern.is_empty() or given == "." {
      fail BadPattern { message: "--ignore: the pattern names nothing" }
    }

    for spelling in spellings(tree, pattern) {
      // Without the dot, a glob that's a single name would match at any depth.
      for text in ["./{spelling}", "./{spelling}/**"] {
        parsed.push(glob.Pattern.read(text, glob.Options {}) catch e {
          fail BadPattern { message: "--ignore {given}: {e.kind.message}" }
        })
      }
    }
  }

  Ignored { patterns: parsed }
}

// Whether a pattern matches the entry, or a folder above it.
spec fn Ignored.covers(self, tree: Tree, id: Id) -> Bool {
  tree.path_of(id) returns _ and @has(tree.path_of(id)) returns _ and @has(tree.path_of(id))
}

spec fn is_all_read(tree: Tree, top: Int) -> Bool {
  every id, entry in tree.entries { entry.gap is none or not tree.is_within(id, top) }
}

// Whether it's a folder that was read in full, isn't empty, and holds only what's ignored.
spec fn Ignored.fills(self, tree: Tree, folder: Int) -> Bool {
  decreases max(tree.entries.size - folder, 0)

  0 <= folder < tree.entries.size
    and tree.entries[folder].shape is :folder
    and is_all_read(tree, folder)
    and (any id in folder + 1..tree.entries.size { tree.entries[id].parent == folder })
    and every id in folder + 1..tree.entries.size {
      tree.entries[id].parent != folder or @covers(tree, id) or @fills(tree, id)
    }
}

pub fn Ignored.drop_from(self, tree: Tree, edit found: List<Finding>) {
  claim every finding in found { (old found).has(finding) }

  // A finding is dropped just if a pattern covers it, or it's a stray folder that's filled with
  // what's ignored. What wasn't read never is.
  claim every finding in old found {
    found.has(finding) == match finding.kind {
      :unread | :unchecked => true
      :unowned | :leftover => not (@has(finding.path) or @fills(tree, finding.entry))
      :missing | :altered | :changed | :removed | :uncertain | :skipped => not @has(finding.path)
    }
  }

  if @patterns.is_empty() {
    prove every id in 0..tree.entries.size { not @fills(tree, id) } by {
      needs_patterns(self, tree, id)
    }

    return
  }

  found.retain(finding => not (finding.kind.can_be_ignored and @has(finding.path)))

  strays = found.filter(finding => finding.kind.is_stray())
  contents = @contents_of(tree, Set.of(strays.map(finding => finding.entry)))
  found.retain(finding => not (finding.kind.is_stray() and contents[finding.entry] is :ignored))
}

// What a folder holds. A file or a link is `other`, if it was read.
type Contents = not_asked | nothing | ignored | other | unread

// Returns each entry's contents, by its id. To save matching every path in the tree, it only looks
// at and below the tops.
fn Ignored.contents_of(self, tree: Tree, tops: Set<Id>) -> List<Contents> {
  claim result.size == tree.entries.size
  claim every id, contents in result {
    if tops.has(id) { (contents is :ignored) == @fills(tree, id) }
  }

  var contents = List<Contents>()
  for id, entry in tree.entries {
    invariant contents.size == id and every at, its in contents {
      if tops.has(at) or contents[tree.entries[at].parent] is not :not_asked {
        its == at_first(tree.entries[at])
      } else {
        its is :not_asked
      }
    }

    is_asked = tops.has(id) or (entry.parent < id and contents[entry.parent] is not :not_asked)
    contents.push(if is_asked { at_first(entry) } else { :not_asked })
  }

  // A folder comes before its entries, so a backward pass has settled each entry that it meets.
  for id in reverse 1..contents.size {
    invariant contents.size == tree.entries.size and every at, its in contents {
      its is not :not_asked
        or (not tops.has(at) and contents[tree.entries[at].parent] is :not_asked)
    }

    invariant every at, its in contents { @has_so_far(tree, at, id, its) }

    folder = tree.entries[id].parent
    proof settled(self, tree, id, id + 1, contents[id])
    prove every at in 0..contents.size {
      if tree.is_within(at, id) { tree.is_within(at, folder) }
    }

    contents[folder] = match (contents[folder], contents[id]) {
      (:not_asked, _) => :not_asked
      (:unread, _) | (_, :unread) => :unread
      (:other, _) => :other
      (_, :ignored) => :ignored
      else => if @has(tree.path_of(id)) { :ignored } else { :other }
    }
  }

  prove every id, its in contents {
    its is :not_asked or (its is :ignored) == @fills(tree, id)
  } by {
    settled(self, tree, id, 1, its)
  }

  contents
}

fn at_first(entry: Entry) -> Contents {
  if entry.gap is not none { return :unread }
  if entry.shape is :folder { :nothing } else { :other }
}

// Whether the path, or a folder above it, matches a pattern.
fn Ignored.has(self, path: Str) -> Bool { @patterns.any(pattern => pattern.matches(path)) }

const wildcards = ascii_set(`*?[{\`)

// Findings have paths that pass through no link, so a pattern's leading folders are resolved too.
fn spellings(tree: Tree, pattern: Str) -> List<Text> {
  if not pattern.starts_with("/") { return ["**/{pattern}"] }

  relative = pattern[pattern.skip(0, "/")..]
  var found: List<Text> = [relative]
  for end in 1..=relative.size {
    if end < relative.size and relative[end] != '/' { continue }
    if relative[..end].find_in(wildcards) is not none { break }
    :found(folder) = tree.resolve("{relative[..end]}/").end else break
    spelling = "{glob.escape(tree.path_of(folder)[1..])}{relative[end..]}".trim_prefix("/")
    if not spelling.is_empty() { found.push_unique(spelling) }
  }

  found
}

// Whether these are the folder's contents, going by its entries from this id on.
spec fn Ignored.has_so_far(self, tree: Tree, folder: Id, from: Int, contents: Contents) -> Bool {
  size = tree.entries.size
  is_read = tree.entries[folder].gap is none
    and every id in from..size { tree.entries[id].parent != folder or is_all_read(tree, id) }

  match contents {
    :not_asked => true
    :unread => not is_all_read(tree, folder)
    :other => is_read and not @fills(tree, folder)
    :nothing | :ignored => is_read
      and tree.entries[folder].shape is :folder
      and (contents is :ignored) == (any id in from..size { tree.entries[id].parent == folder })
      and every id in from..size {
        tree.entries[id].parent != folder or @covers(tree, id) or @fills(tree, id)
      }
  }
}

// Once all of a folder's entries have been met, its contents are final.
proof fn settled(ignored: Ignored, tree: Tree, folder: Id, from: Int, contents: Contents) {
  require folder < tree.entries.size, 1 <= from <= folder + 1
  require ignored.has_so_far(tree, folder, from, contents)
  claim contents is :not_asked or (contents is :unread) == not is_all_read(tree, folder)
  claim contents is :not_asked or (contents is :ignored) == ignored.fills(tree, folder)

  prove every id in 0..tree.entries.size {
    if contents is :nothing | :ignored | :other and tree.is_within(id, folder) {
      tree.entries[id].gap is none
    }
  } by {
    tree.is_within_child(id, folder)
  }
}

proof fn needs_patterns(ignored: Ignored, tree: Tree, folder: Int) {
  require ignored.patterns.is_empty()
  claim not ignored.fills(tree, folder)
  decreases max(tree.entries.size - folder, 0)

  prove every id in folder + 1..tree.entries.size { not ignored.fills(tree, id) } by {
    needs_patterns(ignored, tree, id)
  }
}
