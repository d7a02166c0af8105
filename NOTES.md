# Notes

## Open questions
- **Which package lists?** The spec names no format. The survey reads dpkg's database in the tree,
  and plain lists with one path on each line, which any other package manager can print.
- **Is a file that only a former package lists unowned?** The spec says that a listed file is never
  called unowned, but lets a branch collapse unless an *installed* package owns part of it. So such
  a file is called `leftover`, and a branch that holds one is a `leftover` branch.
- **Does listing a link also list the folder that it leads to?** A list doesn't say whether
  `/var/run` was shipped as a link, or as a folder that has since been merged with `/run`. The
  survey takes the side that never accuses a listed place: the folder counts as listed, and what it
  holds doesn't. The cost is that an empty folder behind a shipped link isn't reported.

## Rules that must always hold
1. A file that a package lists, under any spelling of its path, is never called unowned.
2. A branch is one finding only if all of it was read, and no installed package owns any of it.
3. Nothing is overlooked: each entry that no installed package owns is in exactly one finding.
4. Links are resolved inside the tree, as if it were the root. No link leads to the host's files.
5. What couldn't be read is said to be unread. It's never called missing, and never passes as clean.
6. The survey never changes the tree.
