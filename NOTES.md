# Notes

## Open questions
- **Which package lists?** The spec names no format. The survey reads dpkg's database in the tree,
  and plain lists with one path on each line, which any other package manager can print.
- **Is a file that only a former package lists unowned?** The spec says that a listed file is never
  called unowned, but lets a branch collapse unless an *installed* package owns part of it. So such
  a file is called `leftover`, and a branch that holds one is a `leftover` branch.
- **Does listing a link also list the folder that it leads to?** A list doesn't say whether
  `/var/run` was shipped as a link, or as a folder that has since been merged with `/run`. The
  survey takes the side that never accuses a listed place: the folder counts as listed, and what it
  holds doesn't. The cost is that an empty folder behind a shipped link isn't reported, and that a
  full one is reported entry by entry.
- **May `--ignore` hide what wasn't read?** The spec has no such option, and rule 5 has no
  exception. So `unread` and `unchecked` findings are always reported, and the exit code stays 3. The
  cost is that a tree with a folder that the user can't read never surveys as clean.
- **Should a hidden link put every unowned folder in doubt?** If `/secret` can't be read, and the
  listed `/secret/data` is a link to `/opt/x/store`, then `/opt/x` is called an unowned branch, beside
  an `unchecked /secret`. The alternative is to call every stray folder and link `uncertain`, and
  collapse nothing, whenever a listed path is unchecked.
- **Is everything in /var/lib/dpkg dpkg's?** It's taken to be, so a purged package's forgotten
  `/var/lib/dpkg/alternatives/foo` isn't reported. The alternative is to own only the files that
  dpkg is known to keep for the packages that it knows.
- **Should a list that may be incomplete stop the survey?** Today none of these does, and the files
  that they fail to name are called unowned: a folder of lists with no `NAME.list` in it, a list
  that's empty or cut at a line's end, and a list in dpkg's info/ whose package isn't in the status
  file. Each can be meant, and dpkg accepts the last two.
- **Does a package own a configuration file that it has dropped?** It does while the status file
  names it, even as `remove-on-upgrade`. The alternative is to call it `leftover`.
- **Should `--ignore` look inside a branch?** It doesn't, so `'*.pyc'` still reports a `__pycache__`
  that holds nothing else. The alternative is to drop a branch whose files all match.
- **Is `altered` wide enough?** A shipped link that now leads elsewhere, or a file that has become
  setuid, passes as clean, since lists don't record those. Finding them needs the packages' archives.

## Rules that must always hold
1. A file that a package lists, under any spelling of its path, is never called unowned.
2. A branch is one finding only if all of it was read, and no installed package owns any of it.
3. Nothing is overlooked: each entry that no installed package owns is in exactly one leftover,
   unowned or uncertain finding, unless the user asked to ignore it.
4. Links are resolved inside the tree, as if it were the root. No link leads to the host's files.
5. What couldn't be read is said to be unread. It's never called missing, and never passes as clean.
6. The survey never writes to the tree. Reading it may update access times.

## Other rules
- The folders and links on the way to a listed path count as listed.
- A path that dpkg has diverted away, or a configuration file that has left its package's list, may
  be absent. The package owns what's there, and if nothing is, it owns nothing on the way.
- Only symbolic links make paths equivalent. A hard link or a bind mount is an entry of its own.
- A path that needs more than 40 links is `altered`, since Linux takes that for a loop.
- A file that stands where an installed package needs a folder is `altered`, and not unowned.
- Lists give no modes, owners or link targets, so changes to those aren't found. Nor is any change
  to a file that has no checksum. Such a file isn't opened, so it's never `unread` for its mode.
- All that's listed below a missing folder is one `missing` finding.
- If a listed path enters an unread folder, each entry with the same last name is `uncertain`, and
  so are the folders above it, unless they're owned. A folder that a hidden link reaches under
  another name can't be recognized.
- A path in a plain `NAME.md5sums` counts as listed, and a former package's checksums aren't
  compared. One with no `NAME.list` beside it stops the survey. In dpkg's database, only the list
  says what's listed.
- A path with several checksums in a plain `NAME.md5sums` has to match them all. In dpkg's database,
  the last one counts.
- A list's name is its package's, up to any colon. Its paths may begin with `/`, `./` or neither.
  A list in a folder can't be a link that leaves that folder.
- A list that's damaged or unreadable stops the survey, and so does an installed package's missing
  one. A file of dpkg's database that doesn't end its last line is damaged, but a plain list needn't
  end it. An unreadable log only earns a warning.
- A package that dpkg removed but didn't purge is a former one. One that's partly installed counts
  as installed. dpkg's journal and its diversions are applied, and its database is owned by dpkg.
- The time zone of dpkg's log is worked out from the latest list that fits it, or else taken as UTC.
  That one zone is used for the whole log, so times from before a change of clocks are off.
- A branch gets at most three makers. A guess that fits more than three packages is dropped, and so
  is one that rests on a folder that all software shares, such as /tmp.
- `--ignore` drops whole findings. It doesn't split a branch, or keep anything from being read.
  A pattern that begins with a slash matches from the root, also through links, and any other at
  any depth. One that begins with `./` matches nothing.
- The survey isn't a snapshot, so nothing should be changing the tree while it runs.
