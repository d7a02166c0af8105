// Matches the entries of two pictures of a tree, by their paths that pass through no link.
import ./tree { Entry, Id, Tree, root }

// What the other tree has at an entry's path. If it's `hidden`, that place wasn't read.
pub type Match = same(Id) | absent | hidden

// Returns each entry's match, by its id.
pub fn matches_in(other: Tree, tree: Tree) -> List<Match> {
  var matches: List<Match> = [:same(root)]
  for entry in tree.entries[1..] {
    matches.push(match matches[entry.parent] {
      :same(folder) => look_in(other, folder, entry.name)
      :absent => :absent
      :hidden => :hidden
    })
  }

  matches
}

fn look_in(tree: Tree, folder: Id, name: Str) -> Match {
  if tree.child(folder, name) is some(id) { return :same(id) }
  if may_hold_more(tree.entries[folder]) { :hidden } else { :absent }
}

// A file that couldn't be opened is still known to hold no entries.
fn may_hold_more(entry: Entry) -> Bool {
  entry.shape is :unknown or (entry.shape is :folder and entry.gap is not none)
}
