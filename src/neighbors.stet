// Finds the packages that list a branch, or list something next to it.
import ./clues { Clue, Sharers }
import ./names
import ./ownership
import ./packages { Listing, Package }
import ./places
import ./tree { End, Id, Tree, max_links, root }

// A name in a folder, whether or not anything has it now.
data NameInFolder { folder: Id, name: Text }

// Each list has packages' names, in order and without repeats.
pub type Neighbors {
  users: List<List<Text>>,  // by entry: who lists it, or needs it to reach something that they list
  absent: Map<NameInFolder, List<Text>>,  // who lists a place that's empty, as a removed file's is
  linkers: Map<Id, List<Text>>,  // who lists a link that leads to the entry
}

pub fn Neighbors.new(tree: Tree, packages: [Package]) -> Neighbors {
  users = List.filled(tree.entries.size, List<Text>())
  var neighbors = Neighbors { users, absent: Map(), linkers: Map() }

  // The same package can be here twice, as installed and as an earlier version.
  var order = List.filled_by(packages.size, at => at)
  order.sort_by(at => packages[at].name[..])
  for at in order {
    for listing in packages[at].listings { neighbors.add(tree, packages[at].name, listing) }
  }

  neighbors
}

fn Neighbors.add(edit self, tree: Tree, package: Str, listing: Listing) {
  for id in ownership.entries_behind(tree, listing) { add_name(edit @users[id], package) }

  match tree.resolve(listing.path).end {
    :absent(folder, name) =>
      add_name(edit @absent.get_or_insert(NameInFolder { folder, name }, []), package)
    :found(id) => if tree.entries[id].shape is :link(_)
        and tree.resolve(listing.path, follow: true).end is :found(target) {
      add_name(edit @linkers.get_or_insert(target, []), package)
    }
    :not_folder(_) | :too_many_links(_) | :unread(_) => {}
  }
}

fn add_name(edit packages: List<Text>, package: Str) {
  if packages.last() != package { packages.push(package) }
}

pub fn Neighbors.clues(self, tree: Tree, top: Id, members: [Id], is_leftover: Bool) -> List<Clue> {
  var found = List<Clue>()
  if is_leftover {
    found.push(Clue { sign: :listed, packages: @users[top], reason: "in its former file list" })
  }

  var linkers = Set<Text>()
  for id in members {
    if @linkers.get(id) is some(packages) { linkers.extend(packages) }
  }

  found.push(@target_clue(tree, members))
  found.push(Clue { sign: :link, packages: linkers.keys(), reason: "one of its links leads here" })
  if @sibling_clue(tree, top) is some(clue) { found.push(clue) }
  if @folder_clue(tree, top) is some(clue) { found.push(clue) }
  found
}

pub fn Neighbors.target_clue(self, tree: Tree, members: [Id]) -> Clue {
  var targets = Set<Text>()
  for id in members { targets.extend(@listers_along(tree, id)) }
  Clue { sign: :link, packages: targets.keys(), reason: "a link here leads to its files" }
}

// Follows a link only as far as the first listed place. So cc, which leads to gcc and then to
// gcc-12, is gcc's.
fn Neighbors.listers_along(self, tree: Tree, start: Id) -> Sharers {
  var link = start
  for _ in 0..max_links {
    entry = tree.entries[link]
    :link(target) = entry.shape else break
    path = if target.starts_with("/") { target } else { tree.path_in(entry.parent, target) }
    end = tree.resolve(path).end
    packages = @listers_of(tree, end)
    if not packages.is_empty() { return packages }

    :found(next) = end else break
    link = next
  }

  []
}

fn Neighbors.listers_of(self, tree: Tree, end: End) -> Sharers {
  match end {
    :found(id) => if places.is_common(tree, id) { [] } else { clues.sharers_among(@users[id]) }
    :absent(folder, name) =>
      clues.sharers_among(@absent.get(NameInFolder { folder, name }) else return [])
    :not_folder(_) | :too_many_links(_) | :unread(_) => []
  }
}

// This finds the listed foo.conf beside foo.conf.bak, even if it has been removed.
fn Neighbors.sibling_clue(self, tree: Tree, top: Id) -> Clue? {
  folder = tree.entries[top].parent
  for stem in names.stems(tree.entries[top].name)[1..] {
    end: End = if tree.child(folder, stem) is some(id) { :found(id) } else { :absent(folder, stem) }
    packages = @listers_of(tree, end)
    if not packages.is_empty() {
      return Clue { sign: :sibling, packages, reason: "it lists {tree.path_in(folder, stem)}" }
    }
  }

  none
}

// Only the nearest listed folder counts.
fn Neighbors.folder_clue(self, tree: Tree, top: Id) -> Clue? {
  var folder = tree.entries[top].parent
  while folder != root and @users[folder].is_empty() { folder = tree.entries[folder].parent }
  if places.is_common(tree, folder) or @users[folder].size > clues.max_sharers { return none }
  Clue { sign: :folder, packages: @users[folder], reason: "in its folder {tree.path_of(folder)}" }
}
