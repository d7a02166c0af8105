// Reads a tree from the disk through open folders, without following any link.
import file_details
import file_trees { WalkAction, WalkEntry }
import io
import system
import unix { Metadata }
import ./tree { Access, Entry, Id, Shape, Tree, root }

// `levels` has the folders that the walk is inside, from the root down.
type Scan { tree: Tree, levels: List<Id>, device: Int, crosses_mounts: Bool }

// Whatever can't be read below the top is marked with a gap, and the walk goes on.
pub fn scan(top: io.Folder, crosses_mounts: Bool) -> Tree {
  metadata = file_details.metadata_of(top)
  tree = Tree.new(entry_of("", root, :folder, metadata))
  var state = Scan { tree, levels: [root], device: metadata.device, crosses_mounts }
  file_trees.walk_in(top, step => state.visit(step))
  state.tree
}

fn Scan.visit(edit self, step: WalkEntry) -> WalkAction {
  match step.event {
    :found(_) => return @add(step) catch e {
      @note_failure(step, e.reason)
      :skip
    }
    :failed(reason) => @note_failure(step, reason)
    :leaving(_) => {
      folder = @levels[step.depth]
      if @tree.entries[folder].gap is some(:unfinished) { @tree.set_gap(folder, none) }
    }
  }

  :skip
}

fn Scan.add(edit self, step: WalkEntry) -> WalkAction {
  metadata = file_trees.metadata_of(step) else return :skip  // It was removed a moment ago.
  shape: Shape = match metadata.kind {
    :folder => :folder
    :file => :file
    :link => :link(system.decode_file_name(file_trees.link_target_of(step)))
    :pipe | :socket | :char_device | :block_device | :unknown => :special
  }

  name = system.decode_file_name(step.name)
  id = @tree.add(entry_of(name, @levels[step.depth - 1], shape, metadata))
  if shape is not :folder { return :skip }
  if metadata.device != @device and not @crosses_mounts {
    @tree.set_gap(id, :mount_point)
    return :skip
  }

  // The walk drops a folder that's moved away without saying so. So a folder counts as read only
  // once the walk has left it.
  @tree.set_gap(id, :unfinished)
  @levels.truncate(step.depth)
  @levels.push(id)
  :enter
}

fn entry_of(take name: Text, parent: Id, shape: Shape, metadata: Metadata) -> Entry {
  Entry {
    name,
    parent,
    shape,
    access: Access {
      mode: u16(metadata.mode),
      user: u32(metadata.user),
      group: u32(metadata.group),
    },
    inode: (metadata.device, metadata.inode),
    size: if shape is :file { metadata.size } else { 0 },
    modified: metadata.modified.moment(),
    status_changed: metadata.changed.moment(),
  }
}

fn Scan.note_failure(edit self, step: WalkEntry, reason: system.FsError) {
  if step.depth == 0 { return @tree.set_gap(root, :failed(reason)) }

  name = system.decode_file_name(step.name)
  parent = @levels[step.depth - 1]
  id = @tree.child(parent, name) else @tree.add(Entry { name, parent, shape: :unknown })
  @tree.set_gap(id, :failed(reason))
}
