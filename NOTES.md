# Notes

## Rules that must always hold
1. A file that a package lists, under any spelling of its path, is never called unowned. That
   goes for every list in dpkg's database, whatever the status file says.
2. A branch is one finding only if all of it was read, and no installed package owns any of it.
3. Nothing is overlooked, unless the user asked to ignore it, or `--package` leaves it out.
   - Each entry that no installed package owns is in exactly one leftover, unowned or uncertain
     finding. `--save` reports none of the three.
   - With `--since`, an unowned or leftover entry only counts if it's new, or if it or a folder
     above it has lost its installed owner. Each other difference from the baseline is reported,
     unless a rule in README.md excuses it.
4. Links are resolved inside the tree, as if it were the root. No link leads to the host's files.
5. What couldn't be read, now or for the baseline, is said to be unread. It's never called missing,
   never passes as clean or unchanged, and is no evidence of a change.
6. Nothing is ever written in the tree, nor any file without `--save`. Reading the tree may update
   access times.
7. A finding is only ignored if a pattern covers it, or it's an unowned or leftover folder that was
   fully read, and of which every entry is ignored.
8. Whether a survey is clean never depends on `--expand`.
9. A fully read tree that hasn't changed since its baseline is clean, given the same lists.
10. A baseline is replaced whole or not at all, and one that's damaged is never used.
11. `--package` never adds a finding or rewords one. It never leaves out a leftover that the
    package's own former list has, nor with `--since` what's `missing`, `altered`, `changed` or
    `removed`.
12. A name that no package has never passes as clean.

## Other rules

### Owners and faults
- The folders and links on the way to a listed path count as listed, in a former list too. So
  `--package` keeps a leftover folder for each package that had a file in it, even if that file is
  gone or ignored.
- Listing a link also lists the folder that it leads to, but not what that holds. So an empty folder
  behind a shipped link isn't reported, and a full one is reported entry by entry.
- Only symbolic links make paths equivalent. A hard link or a bind mount is an entry of its own.
- A path that needs more than 40 links is `altered`, since Linux takes that for a loop.
- A file that stands where an installed package needs a folder is `altered`, and not unowned.
- All that's listed below a missing folder is one `missing` finding.
- If a listed path enters an unread folder, each entry with the same last name is `uncertain`, and
  so are the folders above it, unless they're owned. No other entry is put in doubt.
- A file is only opened if an installed package has a checksum for it, if `--save` is given, or if
  it's a regular file in the baseline too. Any other, such as a new one, is never `unread` for its
  mode, and no change is found in its contents.
- A guess at a maker is dropped if it rests on a folder that all software shares, such as /tmp.
- The survey isn't a snapshot, so nothing should be changing the tree while it runs.

### Lists
- A list's name is its package's, up to any colon. Its paths may begin with `/`, `./` or neither.
- A list that's damaged or unreadable stops the survey. So does a missing one, if dpkg has the
  package as installed, or if there's a plain `NAME.md5sums` for it. An empty list is valid.
- A file of dpkg's database that doesn't end its last line is damaged, but a plain list needn't end
  it.
- A path in a plain `NAME.md5sums` counts as listed, and has to match each checksum that it has
  there. In dpkg's database, only the list says what's listed, and a path's last checksum counts. A
  former package's checksums aren't compared.
- A link in a folder of lists can't leave the folder even to come back, and the refusal is one line
  that names the file. An absolute link stays inside if it begins with the folder's real path, or
  with the absolute path that it was given by. If the folder was given by a relative path through a
  link, one that begins with that path may be followed too, or be refused in the runtime's words.

### dpkg's database and log
- A package that dpkg removed but didn't purge is a former one. One that's partly installed counts
  as installed. dpkg's journal and its diversions are applied.
- A path that dpkg has diverted away, or a configuration file that has left its package's list, may
  be absent. The package owns what's there, and if nothing is, it owns nothing on the way.
- A list that the status file doesn't account for has its name and time taken as for `--former`.
  dpkg's diversions apply to it. It counts even if there's no status file, though the survey then
  needs `--installed`, and neither reads the log nor takes dpkg's folder as owned. An info folder
  that can't be read in full stops the survey.
- The log is dpkg.log.1 and dpkg.log. It gives a package's name if any action or status line is
  about it. In either file, a last line with no line feed gives no name and no time, and doesn't
  stop the survey. An unreadable log only earns a warning.
- The log's time zone is worked out from the latest list that fits it, or else taken as UTC. A list
  that fits its package's log in more than one zone says nothing about the zone.

### `--ignore`
- It drops whole findings, and the summary counts each. It doesn't split a branch, change one's
  counts or makers, or keep anything from being read.
- An empty folder that no pattern covers keeps the folders above it in the report. So does anything
  unread or a skipped mount, even if a pattern covers that.
- A pattern that begins with `/` or `./` matches from the root, and any other at any depth. `/`,
  `./` or `.` alone is refused.
- Only a pattern from the root goes through links. A backslash before the end of a link's name stops
  it, as a brace or a wildcard there does. Its links are the tree's as it is now, even for what's
  `removed`.

### `--save`
- It refuses a FILE whose own name is in the tree, or that's a link into it, even one that leads to
  nothing yet. The folders on the way are resolved by the kernel, as in any argument. A folder that
  the scan saw counts as the tree's wherever else it's mounted.
- If FILE is a link, the file that it leads to is replaced. A pipe, a device or a read-only file is
  refused. If the system allows the write but the save is still denied, as when FILE's group can't
  be kept, the runtime may add a line of its own. A new FILE has the usual mode, though it has the
  names and checksums of private files.
- A baseline is saved even if part of the tree couldn't be read.

### `--since`
- The root's mode and owner are compared too, but not those of a mount that either run left out.
- All pipes, sockets and devices are `special`, so one that replaces another differs only by its
  mode or owner. Extended attributes aren't recorded.
- Only a link that was a link before counts as repointed.
- What a folder held is `removed` if the folder has become a file or a link.
- An entry that was seen but couldn't be opened is still `changed` by its type, mode or owner, or
  `removed` if its folder now lacks it. It's `unread` as well.
- What's found inside a folder that the baseline didn't read isn't new. An `uncertain` entry hasn't
  lost its owner, and one that was `uncertain` then had none.
- A place that neither run could read has one finding, with today's reason. If only the baseline
  couldn't, the detail says so.
- A checksum is new for a file if no package that was installed then gave it to that file.
- A checksum that has outlasted its listing, and so can make a file `removed`, may be a
  configuration file's in dpkg's status file, unless that's marked `remove-on-upgrade`. It's for the
  file that its path led to in the baseline, and for the one that it would lead to now, after dpkg's
  diversions. Its value doesn't matter. Only the links as they are now decide whether that file is
  still listed.
- It's the `--since` run that has to read dpkg's database for its folder and log to be excused. A
  link that leads to that folder isn't excused, and nor is a file that the log links to.

### `--package`
- A branch that's reported as "only the folder itself" isn't kept for the entries below it, which
  have findings of their own.
- `dpkg` is a known name wherever its status file is read. A `not-installed` record in that file
  doesn't make a name known, and nor does a log that isn't read, as with `--no-dpkg`.
- If several names are unknown, the refusal gives the first.
