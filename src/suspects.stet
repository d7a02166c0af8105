// Gathers the clues to who made something, and names the likeliest packages.
import ./clues
import ./findings { Maker }
import ./names { Names }
import ./neighbors { Neighbors }
import ./packages { Package }
import ./timeline { Timeline }
import ./tree { Id, Tree }

pub type Suspects { names: Names, neighbors: Neighbors, timeline: Timeline }

pub fn Suspects.new(tree: Tree, packages: [Package], window: Duration) -> Suspects {
  Suspects {
    names: Names.new(packages),
    neighbors: Neighbors.new(tree, packages),
    timeline: Timeline.new(packages, window),
  }
}

pub fn Suspects.of_branch(
  self,
  tree: Tree,
  top: Id,
  members: [Id],
  is_leftover: Bool,
) -> List<Maker> {
  clues.rank(
    @names.clues(tree, top, members)
      + @neighbors.clues(tree, top, members, is_leftover)
      + @timeline.clues(members.map(id => tree.entries[id].modified))
  )
}

// A change of mode or owner leaves the modification time alone, and names only say who made a file.
pub fn Suspects.of_change(self, tree: Tree, id: Id, is_repointed: Bool) -> List<Maker> {
  var found = @timeline.clues([tree.entries[id].status_changed])
  if is_repointed { found.push(@neighbors.target_clue(tree, [id])) }
  clues.rank(found)
}
