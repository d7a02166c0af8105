// Matches the entries of two pictures of a tree, by their paths that pass through no link.
import ./tree { Entry, Id, Tree, root }

// What the other tree has at an entry's path. If it's `hidden`, that place wasn't read.
pub type Match = same(Id) | absent | hidden

// An entry is only absent if its path ends in a folder that was fully read, or in what's no folder.
pub spec fn match_in(other: Tree, tree: Tree, id: Int) -> Match {
  claim if result is :same(found) { found < other.entries.size }
  decreases max(id, 0)

  if id <= root or id >= tree.entries.size { return :same(root) }
  entry = tree.entries[id]
  above = match_in(other, tree, entry.parent)
  :same(folder) = above else return above
  if other.child(folder, entry.name) is some(found) { return :same(found) }

  is_no_folder = other.entries[folder].shape is :file | :link(_) | :special
  if is_no_folder or other.lacks(folder, entry.name) { :absent } else { :hidden }
}

pub spec fn are_matches(matches: [Match], other: Tree, tree: Tree) -> Bool {
  matches.size == tree.entries.size
    and every id, its in matches { its == match_in(other, tree, id) }
}

// Returns each entry's match, by its id.
pub fn matches_in(other: Tree, tree: Tree) -> List<Match> {
  claim are_matches(result, other, tree)

  var matches: List<Match> = [:same(root)]
  for id in 1..tree.entries.size {
    invariant matches.size == id
      and every done, its in matches { its == match_in(other, tree, done) }

    entry = tree.entries[id]
    matches.push(match matches[entry.parent] {
      :same(folder) => look_in(other, folder, entry.name)
      :absent => :absent
      :hidden => :hidden
    })
  }

  matches
}

fn look_in(tree: Tree, folder: Id, name: Str) -> Match {
  if tree.child(folder, name) is some(id) { return :same(id) }
  if may_hold_more(tree.entries[folder]) { :hidden } else { :absent }
}

// A file that couldn't be opened is still known to hold no entries.
fn may_hold_more(entry: Entry) -> Bool {
  entry.shape is :unknown or (entry.shape is :folder and entry.gap is not none)
}
