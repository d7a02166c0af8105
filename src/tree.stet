// A picture of the test tree in memory. Paths are resolved against this picture and never by the
// kernel, so no link can lead to the host's files.
import bytes { Bytes }
import system

// An entry's position in its tree.
pub type Id = Size

pub const root: Id = 0

// Linux gives up on a path after this many links.
pub const max_links = 40

// `special` is a pipe, a socket or a device, and `unknown` an entry that couldn't be examined.
pub type Shape = folder | file | link(target: Text) | special | unknown

// Why an entry wasn't fully read. A folder with a gap may hold more than the tree shows.
pub type Gap = failed(system.FsError) | unfinished | mount_point

// It's saved by name, since the library gives its errors no format.
pub Gap is StandIn {
  fn stand_in(self) -> Text {
    if self is :failed(reason) { reason.name } else { "{self}" }
  }

  fn from_stand_in(take name: Text) -> Gap? {
    match name {
      "unfinished" => :unfinished
      "mount_point" => :mount_point
      else => :failed(try system.FsError.from_name(name))
    }
  }
}

pub type Md5 = List<u8>

pub data Access { mode: u16 = 0, user: u32 = 0, group: u32 = 0 }

pub data Entry {
  name: Text,
  parent: Id,
  shape: Shape,
  access: Access = Access {},
  inode: (Int, Int) = (0, 0),  // its device, and its number there
  size: Int = 0,
  modified: Moment = Moment.epoch(),
  status_changed: Moment = Moment.epoch(),
  gap: Gap? = none,
  md5: Md5? = none,  // It's only measured if there's one to compare it with, or for a baseline.
}

// A baseline has only what's compared.
pub Entry is Bytes {
  is_saved = true
  skip inode
  skip size
  skip modified
  skip status_changed
}

pub type Tree { pub readonly entries: List<Entry>, children: Map<(Id, Text), Id> }
  claim @entries.size > 0 and @entries[root].parent == root
  // A folder comes before everything in it.
  claim every id in 1..@entries.size { @entries[id].parent < id }
  claim every _, id in @children { id < @entries.size }
  // The index has each entry's name, and no other.
  claim every id in 1..@entries.size { @children.has((@entries[id].parent, @entries[id].name)) }
  claim every (folder, name), id in @children {
    @entries[id].parent == folder and @entries[id].name == name
  }

pub fn Tree.new(take top: Entry = Entry { name: "", parent: root, shape: :folder }) -> Tree {
  require top.parent == root

  Tree { entries: [top], children: Map() }
}

// Returns none unless the entries begin with a root, and each other comes after its folder.
pub fn Tree.of(take entries: List<Entry>) -> Tree? {
  top = try entries.first()
  if top.parent != root or top.shape is not :folder { return none }

  var tree = Tree.new(top)
  for id, entry in take entries {
    if id == root { continue }
    if not tree.is_folder(entry.parent) { return none }
    _ = tree.add(entry)
  }

  tree
}

pub fn Tree.add(edit self, take entry: Entry) -> Id {
  require entry.parent < @entries.size

  id = @entries.size
  @children[(entry.parent, entry.name)] = id
  @entries.push(entry)
  id
}

pub fn Tree.set_gap(edit self, id: Id, gap: Gap?) { @entries[id].gap = gap }

pub fn Tree.set_md5(edit self, id: Id, md5: Md5) { @entries[id].md5 = md5 }

pub fn Tree.child(self, folder: Id, name: Str) -> Id? { @children.get((folder, name)) }

pub fn Tree.is_folder(self, id: Id) -> Bool { @entries.get(id)?.shape is some(:folder) }

pub fn Tree.regular_files(self) -> List<Id> {
  claim every id, entry in @entries { result.has(id) == (entry.shape is :file) }

  List.filled_by(@entries.size, id => Id(id)).filter(id => @entries[id].shape is :file)
}

// Whether the entry is `top`, or is somewhere below it.
pub spec fn Tree.is_within(self, id: Int, top: Int) -> Bool {
  decreases max(id, 0)

  id == top or (0 < id < @entries.size and @is_within(@entries[id].parent, top))
}

pub proof fn Tree.is_within_parent(self, id: Int, top: Int) {
  require 0 <= top < @entries.size and @is_within(id, top)
  claim @is_within(id, @entries[top].parent)
}

pub proof fn Tree.is_within_child(self, id: Int, top: Int) {
  require 0 <= top and @is_within(id, top)
  claim id == top or any child in top + 1..@entries.size {
    @entries[child].parent == top and @is_within(id, child)
  }

  decreases max(id, 0)

  if id != top { @is_within_child(@entries[id].parent, top) }
}

// Returns the entries, and each folder that any of them is in.
pub fn Tree.with_folders_above(self, ids: Set<Id>) -> Set<Id> {
  claim every top: Id {
    result.has(top) == any id in ids { @is_within(id, top) }
  }

  claim @has_folders_of(result)

  // A folder comes before its entries, so one backward pass reaches the root.
  var found = copy ids
  for id in reverse 0..@entries.size {
    invariant every at in ids { found.has(at) }

    // Nothing is added but the folders above them.
    invariant every top in found {
      any at in ids { @is_within(at, top) }
    }

    prove every at in ids {
      if @is_within(at, id) { @is_within(at, @entries[id].parent) }
    } by {
      @is_within_parent(at, id)
    }

    if found.has(id) { found.add(@entries[id].parent) }
  }

  prove every top: Id {
    every id in ids {
      if @is_within(id, top) { found.has(top) }
    }
  } by {
    @has_all_above(found, id, top)
  }

  found
}

// Whether each entry's folder is among them too.
pub spec fn Tree.has_folders_of(self, ids: Set<Id>) -> Bool {
  every id in 0..@entries.size { not ids.has(id) or ids.has(@entries[id].parent) }
}

pub proof fn Tree.has_all_above(self, ids: Set<Id>, id: Id, top: Id) {
  require @has_folders_of(ids)
  claim if ids.has(id) and @is_within(id, top) { ids.has(top) }
  decreases id

  if 0 < id < @entries.size { @has_all_above(ids, @entries[id].parent, top) }
}

// Returns all that the folders hold, at any depth, in the tree's order.
pub fn Tree.entries_below(self, folders: [Id]) -> List<Id> {
  claim not folders.is_empty() or result.is_empty()

  var is_inside = List.filled(@entries.size, false), below = List<Id>()
  for folder in folders { is_inside[folder] = true }

  // A folder comes before its entries, so one forward pass finds them all.
  for id in 1..@entries.size {
    if not is_inside[@entries[id].parent] { continue }
    is_inside[id] = true
    below.push(id)
  }

  below
}

// Returns the one spelling of the entry's path that passes through no link.
pub fn Tree.path_of(self, id: Id) -> Text {
  var names = List<Str>(), at = id
  while at != root {
    names.push(@entries[at].name)
    at = @entries[at].parent
  }

  names.reverse()
  "/{names.join("/")}"
}

pub fn Tree.path_in(self, folder: Id, name: Str) -> Text {
  if folder == root { "/{name}" } else { "{@path_of(folder)}/{name}" }
}

// Whether the folder was fully read, and has no entry of that name.
pub spec fn Tree.lacks(self, folder: Int, name: Text) -> Bool {
  0 <= folder < @entries.size
    and @entries[folder].shape is :folder
    and @entries[folder].gap is none
    and every id in 1..@entries.size { @entries[id].parent != folder or @entries[id].name != name }
}

// Where a path ends, or why it goes no further.
pub type End =
  | found(Id)
  | absent(folder: Id, name: Text)
  | not_folder(Id)
  | too_many_links(first: Id)
  | unread(Id)

// `passed` has the folders and links that the path depends on, and `rest` the part of it that
// couldn't be followed.
pub data Route { end: End, passed: List<Id>, rest: Text = "" }

// Resolves a path as Linux would if the tree were the root. A link in the last name is followed
// only with `follow`, or if the path ends in a slash.
pub fn Tree.resolve(self, path: Str, follow: Bool = false) -> Route {
  claim terminates

  // A name is only called absent from a folder that was fully read.
  claim if result.end is :absent(folder, name) {
    @lacks(folder, name) and @child(folder, name) is none
  }

  // A path only passes through folders and links, and one that ends in a slash only finds a folder.
  claim every id in result.passed {
    id < @entries.size and @entries[id].shape is :folder | :link(_)
  }

  claim if result.end is :found(id) {
    id < @entries.size and (@entries[id].shape is :folder or not path.ends_with("/"))
  }

  // It's only called unread where something wasn't read.
  claim if result.end is :unread(id) {
    id < @entries.size and (@entries[id].gap is not none or @entries[id].shape is :unknown)
  }

  var pending = path.split('/').list().reversed()
  var at = root, passed = List<Id>(), links = List<Id>()
  while pending.pop() is some(name) {
    decreases (max_links - links.size, pending.size)
    invariant if path.ends_with("/") {
      if pending.is_empty() { @entries[at].shape is :folder } else { pending[0] == "" }
    }

    here = @entries[at]
    if here.shape is :unknown {
      return Route { end: :unread(at), passed, rest: rest_of(name, pending) }
    }

    if here.shape is not :folder {
      return Route { end: :not_folder(at), passed, rest: rest_of(name, pending) }
    }

    if not is_step(name) { continue }

    passed.push(at)
    if name == ".." {
      at = here.parent
      continue
    }

    next = @child(at, name) else return Route {
      end: if here.gap is none { :absent(at, name) } else { :unread(at) },
      passed,
      rest: rest_of(name, pending),
    }

    if @entries[next].shape is :link(target) and (follow or not pending.is_empty()) {
      passed.push(next)
      links.push(next)
      if links.size > max_links {
        return Route { end: :too_many_links(links[0]), passed, rest: rest_of(name, pending) }
      }

      if target.starts_with("/") { at = root }
      pending.extend(target.split('/').list().reversed())
    } else {
      at = next
    }
  }

  Route { end: :found(at), passed }
}

// `pending` has the names that come after this one, last first.
fn rest_of(name: Str, pending: [Str]) -> Text {
  ([name] + pending.reversed()).filter(part => is_step(part)).join("/")
}

// Returns the names that a path goes by, so a//./b has a and b.
pub fn steps_of(path: Str) -> List<Str> { path.split('/').filter(name => is_step(name)) }

// An empty name or a dot stays where it is.
fn is_step(name: Str) -> Bool { name != "" and name != "." }
