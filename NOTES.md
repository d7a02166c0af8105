# Notes

## Rules that must always hold
1. A file that a package lists, under any spelling of its path, is never called unowned. That
   goes for every list in dpkg's database, whatever the status file says.
2. A branch is one finding only if all of it was read, and no installed package owns any of it.
3. Nothing is overlooked: each entry that no installed package owns is in exactly one leftover,
   unowned or uncertain finding, unless the user asked to ignore it.
4. Links are resolved inside the tree, as if it were the root. No link leads to the host's files.
5. What couldn't be read is said to be unread. It's never called missing, and never passes as clean.
6. The survey never writes to the tree. Reading it may update access times.
7. A finding is only ignored if a pattern covers it, or it's a fully read folder of which every entry
   is ignored.
8. Whether a survey is clean never depends on `--expand`.

## Other rules
- The folders and links on the way to a listed path count as listed.
- Listing a link also lists the folder that it leads to, but not what that holds. So an empty folder
  behind a shipped link isn't reported, and a full one is reported entry by entry.
- A path that dpkg has diverted away, or a configuration file that has left its package's list, may
  be absent. The package owns what's there, and if nothing is, it owns nothing on the way.
- Only symbolic links make paths equivalent. A hard link or a bind mount is an entry of its own.
- A path that needs more than 40 links is `altered`, since Linux takes that for a loop.
- A file that stands where an installed package needs a folder is `altered`, and not unowned.
- No change is found in a file that has no checksum. Such a file isn't opened, so it's never
  `unread` for its mode.
- All that's listed below a missing folder is one `missing` finding.
- If a listed path enters an unread folder, each entry with the same last name is `uncertain`, and
  so are the folders above it, unless they're owned. No other entry is put in doubt.
- A path in a plain `NAME.md5sums` counts as listed, and a former package's checksums aren't
  compared. One with no `NAME.list` beside it stops the survey. In dpkg's database, only the list
  says what's listed.
- A path with several checksums in a plain `NAME.md5sums` has to match them all. In dpkg's database,
  the last one counts.
- A list's name is its package's, up to any colon. Its paths may begin with `/`, `./` or neither.
- In a folder of lists, a `NAME.list` or `NAME.md5sums` can't be a link that leaves the folder, even
  to come back. That stops the survey, with one line that names the file. An absolute link stays
  inside if it begins with the folder's real path, or with the absolute path that it was given by.
  If the folder was given by a relative path through a link, one that begins with that path may be
  followed too, or be refused in the runtime's words.
- A list that's damaged or unreadable stops the survey, and so does an installed package's missing
  one. A file of dpkg's database that doesn't end its last line is damaged, but a plain list needn't
  end it. An empty list is valid. An unreadable log only earns a warning.
- A package that dpkg removed but didn't purge is a former one. One that's partly installed counts
  as installed. dpkg's journal and its diversions are applied, and its database is owned by dpkg.
- A list that the status file doesn't account for has its name and time taken as for `--former`.
  dpkg's diversions apply to it. It counts even if there's no status file, though the survey then
  needs `--installed`, and neither reads the log nor takes dpkg's folder as owned. An info folder
  that can't be read in full stops the survey.
- The time zone of dpkg's log is worked out from the latest list that fits it, or else taken as UTC.
  That one zone is used for the whole log, so times from before a change of clocks are off.
- A branch gets at most three makers. A guess that fits more than three packages is dropped, and so
  is one that rests on a folder that all software shares, such as /tmp.
- `--ignore` drops whole findings. It doesn't split a branch, or keep anything from being read.
  A branch that stays has the same counts and makers as without it, and the summary counts each
  finding that's dropped. An empty folder that no pattern covers keeps the folders above it in the
  report, and so does anything unread or a skipped mount, even if a pattern covers that.
- A pattern that begins with `/` or `./` matches from the root, also through links, and any other at
  any depth. `/` or `./` alone is refused.
- The survey isn't a snapshot, so nothing should be changing the tree while it runs.
