// Groups the accused entries into branches.
import ./tree { Entry, Id, Tree }
import ./verdicts { Verdict }

// The entries that one finding speaks for. A whole branch is its top and everything below that.
// Any other is the top alone.
pub data Branch { is_whole: Bool, members: List<Id> = [] }

pub spec fn covers(tree: Tree, top: Int, is_whole: Bool, id: Int) -> Bool {
  id == top or (is_whole and tree.is_within(id, top))
}

// Returns the branches by their tops. With `expands`, none is whole.
pub fn group(tree: Tree, verdicts: [Verdict], expands: Bool) -> Map<Id, Branch> {
  require verdicts.size == tree.entries.size

  // Everything in a whole branch was read, and no installed package owns it, or even may.
  claim every top, branch in result {
    every id in 0..verdicts.size {
      if branch.is_whole and tree.is_within(id, top) {
        tree.entries[id].gap is none and verdicts[id] is :unowned | :leftover
      }
    }
  }

  // A branch speaks only for its own entries, and only a whole one has more than its top.
  claim every top, branch in result {
    every id in branch.members { id == top or (branch.is_whole and tree.is_within(id, top)) }
  }

  // No entry is overlooked.
  claim every id in 0..verdicts.size {
    not verdicts[id].is_accused or any _, branch in result { branch.members.has(id) }
  }

  // Nor is one in two branches, and a branch's members are just the entries that it covers.
  claim every top, branch in result {
    top < verdicts.size and verdicts[top].is_accused and every id in 0..verdicts.size {
      branch.members.count_of(id) == Int(covers(tree, top, branch.is_whole, id))
    }
  }

  claim every top, branch in result {
    every other_top, other in result {
      every id in 0..verdicts.size {
        if covers(tree, top, branch.is_whole, id) and covers(tree, other_top, other.is_whole, id) {
          top == other_top
        }
      }
    }
  }

  // A branch is only split on request, or by something in it.
  claim every top, branch in result {
    branch.is_whole == (not expands and not has_obstacle(tree, verdicts, top))
  }

  is_clear = if expands { List.filled(verdicts.size, false) } else { find_clear(tree, verdicts) }
  var tops = List<Id>(), branches = Map<Id, Branch>()
  for id, entry in tree.entries {
    invariant tops.size == id and every top in tops { top < id }
    invariant every top, branch in branches { top < id and branch.is_whole == is_clear[top] }

    invariant every done in 0..id {
      not verdicts[done].is_accused
        or (branches.get(tops[done]) is some(branch) and branch.members.has(done))
    }

    invariant every top in 0..id {
      every done in 0..id {
        if is_clear[top] and tree.is_within(done, top) { tops[done] == tops[top] }
      }
    }

    invariant every top, branch in branches {
      tops[top] == top and verdicts[top].is_accused and every at in 0..verdicts.size {
        branch.members.count_of(at) == Int(at < id and tops[at] == top)
      }
    }

    top = if entry.parent < id and is_clear[entry.parent] { tops[entry.parent] } else { id }
    tops.push(top)
    if verdicts[id].is_accused {
      branches.get_or_insert(top, Branch { is_whole: is_clear[top] }).members.push(id)
    }
  }

  branches
}

spec fn has_obstacle(tree: Tree, verdicts: [Verdict], top: Int) -> Bool {
  any id in 0..min(verdicts.size, tree.entries.size) {
    tree.is_within(id, top)
      and (tree.entries[id].gap is not none or verdicts[id] is :uncertain | :owned | :old_stray)
  }
}

// An entry is clear if it could be in a whole branch, and so could everything below it.
fn find_clear(tree: Tree, verdicts: [Verdict]) -> List<Bool> {
  require verdicts.size == tree.entries.size
  claim result.size == verdicts.size
  claim every top in 0..result.size {
    every id in 0..result.size {
      if result[top] and tree.is_within(id, top) { may_collapse(tree.entries[id], verdicts[id]) }
    }
  }

  claim every top in 0..result.size { result[top] or has_obstacle(tree, verdicts, top) }
  claim every id in 0..result.size { result[id] or not result[tree.entries[id].parent] }

  var is_clear = List.filled_by(verdicts.size, id => may_collapse(tree.entries[id], verdicts[id]))
  for id in reverse 0..is_clear.size {
    invariant every at in 0..is_clear.size {
      if is_clear[at] { may_collapse(tree.entries[at], verdicts[at]) }
    }

    // A folder comes before its entries, so one backward pass carries each obstacle to the root.
    invariant every at in id..is_clear.size {
      is_clear[at] or not is_clear[tree.entries[at].parent]
    }

    prove every at in 0..is_clear.size {
      if tree.is_within(at, id) { tree.is_within(at, tree.entries[id].parent) }
    } by {
      tree.is_within_parent(at, id)
    }

    if not is_clear[id] { is_clear[tree.entries[id].parent] = false }
  }

  prove every top in 0..is_clear.size {
    every id in 0..is_clear.size {
      if is_clear[top] and tree.is_within(id, top) { is_clear[id] }
    }
  } by {
    clear_all_the_way_down(tree, is_clear, top, id)
  }

  is_clear
}

fn may_collapse(entry: Entry, verdict: Verdict) -> Bool {
  entry.gap is none and verdict is :unowned | :leftover
}

proof fn clear_all_the_way_down(tree: Tree, is_clear: [Bool], top: Int, id: Int) {
  require is_clear.size == tree.entries.size, 0 <= top < is_clear.size, 0 <= id < is_clear.size
  require every at in 0..is_clear.size { is_clear[at] or not is_clear[tree.entries[at].parent] }
  claim if is_clear[top] and tree.is_within(id, top) { is_clear[id] }
  decreases id

  if id > 0 {
    clear_all_the_way_down(tree, is_clear, top, tree.entries[id].parent)
  }
}
