# leftovers

`leftovers` tells a package maintainer what their software leaves behind. You give it a test tree,
which is a folder that holds a Linux system, such as a chroot. It compares that tree with the file
lists of its packages, or with a baseline that you saved earlier. It reports what's missing, altered
or left over, and guesses which package is responsible. It never writes in the tree.

To build it, run `stet release -o out/leftovers`, and put out/ on your PATH.

## Finding out what a package did

A real system has thousands of findings before you touch it. So save a baseline with `--save` first.
Then install your package, run it, purge it, and ask with `--since` what has happened.

This example does all of that in a tiny tree. Run it in an empty folder. It needs dpkg, but neither
root nor a network.

```sh
# Make a tiny tree with a dpkg database, and a way to run dpkg on it.
mkdir -p tree/etc tree/var/lib/dpkg tree/var/log
touch tree/var/lib/dpkg/status tree/var/log/dpkg.log
echo Welcome > tree/etc/motd
in_tree() {
  PATH="$PATH:/usr/sbin:/sbin" dpkg --root="$PWD/tree" --log="$PWD/tree/var/log/dpkg.log" \
    --force-not-root "$@" > /dev/null
}

# Build the package baker. Its program, oven, makes a mess in the tree that it's given.
mkdir -p baker/DEBIAN baker/usr/bin
printf '%s\n' 'Package: baker' 'Version: 1' 'Architecture: all' 'Maintainer: You' \
  'Description: bakes' > baker/DEBIAN/control
printf '%s\n' '#!/bin/sh' 'cd "$1"' 'echo Fresh bread >> etc/motd' \
  'echo baked > var/log/baker.log' 'mkdir var/lib/baker' 'echo rye > var/lib/baker/loaf' \
  > baker/usr/bin/oven
chmod 755 baker/DEBIAN baker/usr/bin/oven
dpkg-deb --root-owner-group --build baker > /dev/null

# Save a baseline, install, run, purge and compare.
leftovers tree --save start.snap
in_tree --install baker.deb
sleep 2; tree/usr/bin/oven tree; sleep 2
in_tree --purge baker
leftovers tree --since start.snap --window 0s
```

The first line of its output is from the save, and the rest is from the comparison:

```text
surveyed 9 entries: nothing to report
changed   /etc/motd  (contents)
unowned   /var/lib/baker/  (holds 1 entry, 4 bytes)
            likely: baker  (baker is named after the package)
unowned   /var/log/baker.log
            likely: baker  (baker.log is named after the package)
surveyed 21 entries: 1 changed, 2 unowned
```

The run edited a file, and baker left a folder and a log behind. The exit code is 1, where a clean
tree's would be 0. The pauses and `--window 0s` only keep guesses from the clock out of this output,
and you don't need them in real use.

The report and this page use a few words in a special sense:
- An **entry** is a file, a folder, a link or anything else that has a name in the tree.
- An installed package **owns** the paths in its list, and the folders and links on the way to them.
  Links are resolved inside the tree, so `/bin/ls` and `/usr/bin/ls` agree if /bin leads to
  /usr/bin.
- A **stray** is an entry that no installed package owns. It's `leftover` if a former package listed
  it or something in it, and otherwise `unowned`.
- A **branch** is a stray together with all that it holds, reported as one finding.
- A **maker** is a package that may have made a stray or a change, as baker is above.

## What's proved

The compiler proves these rules for every input. Most are about one step of a run, and take the tree
and the lists as they were read. The first six hold before `--ignore` and `--package` are applied.

- The entry that a listed path resolves to is never called unowned, by itself or in a branch.
- A branch is one finding only if all of it was read, and no installed package owns any of it.
- In a plain survey, each entry that isn't owned is in exactly one `leftover`, `unowned` or
  `uncertain` finding, and an owned one is in none. With `--since`, that goes for the strays that
  count as new, so long as every listed path could be followed.
- Each path that an installed package expects is reported, unless it's there and nothing that was
  read contradicts its checksum. Nothing else is called missing or altered. `--since` only leaves
  such a finding out if the baseline had it too.
- With `--since`, an entry is only called changed if its type, target, mode, owner or checksum
  differs, and each such entry is reported unless it's dpkg's. A mount's mode and owner don't count,
  nor does a checksum that's newly listed for that file.
- An entry is only called removed if what was read shows that it's gone, and either it wasn't owned
  then, or it's a file that an installed package has lost. Each such entry is reported, by itself or
  with a folder above it, unless it's dpkg's.
- If the survey finishes, and an entry was marked as unread, now or in the baseline, or a listed
  path goes into something unread, the exit code is 3, whatever the options.
- Each regular file that an installed package has a checksum for is checksummed or marked as unread,
  unless you give `--no-checksums`. So is every regular file before a baseline is saved.
- `--ignore` drops just the findings that a pattern covers, and the stray folders that were fully
  read, aren't empty and hold only what's ignored. It never drops an `unread` or `unchecked` one.
- `--package` refuses a name that it doesn't know, and never adds or rewords a finding. It leaves
  out just what its rules below say, taking each finding's packages and makers as given. So a clean
  report doesn't prove that a package left no mess. With `--expand`, the proof assumes that this
  option only splits branches, and doesn't cover all of the choice of entries that's made when
  `--expand` would change the outcome.
- Each line of a list that isn't empty becomes a listed path, and no path is made up. dpkg's
  diversions and its log make no listed path disappear.
- Only the file that `--save` names is written, and only after it has passed the check that it's
  outside the tree.

The proofs don't rule out a panic. `stet prove --list-claims` prints each claim in full.

## What's only tested

- That the scan records the tree as it is, and marks what it couldn't read, is tested against a slow
  model, with real modes, and with each disk call failing in turn. Mounts are only simulated.
- That paths resolve as they do in Linux, and never to the host's files, is tested against the
  kernel. Which folders and links a path needs, which entries are uncertain, and whether two paths
  spell the same lost file are tested against the model.
- Finding the lists, and parsing checksums and dpkg's database, are tested with examples, with files
  that are cut short, and with the real dpkg. The checksums themselves are compared with md5sum's.
- That a run hands each step the right tree, lists, patterns and names is tested against the model.
  So are what a pattern matches, which entries `--package` shows with `--expand`, the report's text,
  the other exit codes, that an unchanged tree is clean, and that `--expand` only splits branches
  and never changes whether a survey is clean.
- That a baseline reads back, that a damaged one is refused, and that it's replaced whole or not at
  all, are tested with flipped bits, kills and power losses. The check that it's outside the tree is
  tested with real links.
- The guesses at a maker, the packages that a fault names, which entries are dpkg's own, and the
  names, times and time zone in dpkg's log are tested with examples and with the real dpkg.

`stet prove` runs the proofs, and `stet test --scripts` runs the tests. A module's tests are beside
it in src/, those of the whole program are in src/scenes/ by subject, and test/ tries the built
program, including this page's examples.

## A survey without a baseline

A plain survey compares the tree with its lists alone. A tree that has a dpkg database needs no
options. For any other, name the lists of the installed packages, and of any former ones:

```sh
mkdir -p plain/usr/bin plain/var/lib/bread/rolls plain/var/log now gone
ln -s /usr/bin plain/bin
touch plain/usr/bin/ls plain/var/lib/bread/rolls/1 plain/var/log/oven.log
printf '%s\n' /bin/ls /bin/cat /var/lib /var/log > now/base.list
printf '%s\n' /usr/bin/oven /var/lib/bread > gone/baker.list
touch -d 2020-01-01 now/base.list gone/baker.list
leftovers plain --installed now --former gone
```

That prints:

```text
missing   /usr/bin/cat  (base lists /bin/cat)
leftover  /var/lib/bread/  (holds 2 entries, 0 bytes)
            listed: baker  (in its former file list)
unowned   /var/log/oven.log
            possible: baker  (oven.log is named after its program oven)
surveyed 12 entries: 1 missing, 1 leftover, 1 unowned
```

dpkg forgets a purged package's files. To keep them known, either save a baseline while the package
is installed, or copy its `.list` file from the tree's /var/lib/dpkg/info to a folder, keeping its
time, and give that folder to `--former`.

A list in /var/lib/dpkg/info that the status file doesn't account for counts as a former package's
too. One warning counts such lists and names the first, and it doesn't change the exit code.

## Options

| Option | What it does |
|-|-|
| `--installed LISTS` | Adds installed packages, from one list or a folder of `NAME.list` files. A list has one path on each line. In a folder, `NAME.md5sums` gives checksums as md5sum prints them. |
| `--former LISTS` | Adds removed packages, or earlier versions, in the same way. |
| `--no-dpkg` | Doesn't read the tree's dpkg database or log. |
| `--ignore PATTERN` | Leaves out findings at or below a match, as in `/var/cache` or `'*.pyc'`. It also leaves out an `unowned` or `leftover` folder that was fully read, isn't empty, and holds only what's ignored. It never leaves out `unread` or `unchecked`. |
| `--package NAME` | Reports only that package's mess and what wasn't read, and with `--since`, all damage and the strays that have no maker. With several names, a finding needs only one. |
| `--expand` | Reports each entry of a branch separately. |
| `--window 10m` | Suspects the last package to be installed of what was written up to this long afterward. |
| `--no-checksums` | Doesn't compare contents. |
| `--cross-mounts` | Reads other file systems that are mounted in the tree. |
| `--json` | Prints one object for each finding, with `kind`, `path`, `is_folder`, `detail`, `packages` and `makers`. |
| `--save FILE` | Records a baseline, and reports only `unchecked`, `unread` and `skipped`. FILE has to be outside the tree, and is replaced whole or not at all. |
| `--since FILE` | Reports only what has changed since that baseline. A damaged one is refused. |

`--save` and `--since` can't be given together, or with `--no-checksums`. Nor can `--save` be given
with `--package`.

`--installed`, `--former`, `--ignore` and `--package` can be repeated. A folder of lists that has no
`NAME.list` directly in it stops the survey, and so does a list or a file of checksums that's a link
out of it.

## The report

| Finding | Meaning | Exit code |
|-|-|-|
| `missing` | An installed package lists it, and it isn't there. | 1 |
| `altered` | Its checksum differs, or it isn't the regular file or folder that the lists need. | 1 |
| `changed` | It differs from the baseline. | 1 |
| `removed` | The baseline has it, and it's gone. No installed package owned it then, or one has lost it. | 1 |
| `leftover` | Only former packages list it, or something in it. | 1 |
| `unowned` | No package lists it, or anything in it. | 1 |
| `uncertain` | A listed path may lead to it, through a folder that wasn't read. | 3 |
| `unchecked` | An installed or former package's paths go into this folder, which wasn't read. | 3 |
| `unread` | It couldn't be read. | 3 |
| `skipped` | It's another file system. | 0 |

The highest code wins, and 2 means that the survey couldn't be made. The summary goes to standard
error. In both formats a backslash is written as `\\`, and an unprintable byte as `\xNN`.

A maker is `listed` if its former list has the branch. A `likely` or `possible` one is a guess,
which rests on three sorts of clue:
- An entry may be named after a package, or after a program that it ships.
- A package may list the folder around it, a file that it's named after, or a link's other end.
- It may have been written when dpkg's log says that a package was set up, or else when that
  package's list was written.

A `changed` entry's makers come only from its status-change time, and from where a repointed link
now leads. A `removed` one has none.

## The rules of `--since`

A baseline has every entry's type, mode, owner and group, links' targets, regular files' checksums,
and the installed packages with their lists and times. `--ignore` doesn't affect it. The tree can be
moved or copied afterward, since entries are matched by their paths that pass through no link.

- The baseline's packages count as former ones too. One that was installed after the baseline and
  then purged isn't in it, so what that leaves is `unowned`, unless you give its list to `--former`.
- An entry is only `unowned` or `leftover` if it's new, or if it or a folder above it has lost its
  installed owner. So a new file in an old unowned folder is reported by itself.
- A `missing` or `altered` finding is left out if the tree had that kind at that path then.
- Any other entry that differs is `changed`, and may be `altered` too. The detail has each of
  `contents`, `target`, `mode` and `owner` that differs, or else a change of type, between `file`,
  `folder`, `link` and `special`. Times never count, nor does what a folder holds.
- Contents don't count if they match an installed package's checksum that's new for that file, as
  after an upgrade.
- An entry that's gone is `removed` if no installed package owned it then. A removed folder is one
  finding, even with `--expand`. A new entry that an installed package owns isn't reported.
- A regular file that's gone is also `removed` if no installed package lists it now, but dpkg's
  database still has an installed package's checksum for it, under any spelling. That happens when a
  package takes over another's file and is then purged. A file that an upgrade drops isn't reported.
- Where dpkg's database is read, its folder and /var/log/dpkg.log are never `changed` or `removed`.
- What either run couldn't read is `unread`, and a mount that either left out is `skipped`. Neither
  is evidence of a change or a removal.

## The rules of `--package`

`--package NAME` leaves out the mess that isn't put down to that package, so that it doesn't affect
the exit code.

- A `missing` or `altered` finding is kept if NAME is one of its packages.
- An `unowned` or `leftover` branch is kept if NAME's former list has it, or if NAME is one of its
  makers, however weak the guess. It's also kept if NAME is a maker of any entry in it that
  `--expand` would show after `--ignore`. So /opt/x/baker.log keeps /opt/ for baker.
- With `--since`, every `missing`, `altered`, `changed` and `removed` finding is kept, whoever it
  names, and so is every `unowned` or `leftover` one that has no maker.
- All that tells of something that wasn't read is always kept: `uncertain`, `unchecked`, `unread`
  and `skipped`.
- `--ignore` comes first, so the summary only counts as left out what wasn't ignored.
- With `--expand`, each entry is kept or left out by itself, unless that would change whether the
  survey is clean. Then the entries of the kept branches are shown instead.

NAME has to be spelled as the report prints it. The survey stops with exit code 2 unless it's an
installed or former package, or one that's in dpkg's log.

## Limits

- A folder that's listed only by way of a link inside an unread folder can be called unowned. The
  exit code is then 3.
- A list that was cut at a line's end can't be told from a whole one.
- Nothing in dpkg's own folder, /var/lib/dpkg, is reported as unowned or leftover. Nor is a
  configuration file that an installed package has dropped, while the status file names it.
- `--since` can't see that a package has lost a link, or a file with no checksum, to one that took
  it over. Nor does it report an entry that's gone if an installed package owned its place without
  needing it, as with a path that dpkg has diverted away, or the folder behind a listed link.
- `--since` doesn't report a new package's missing files if their folder was already missing at the
  baseline, nor a diversion that outlives its package and moved no file.
- `--package` is only as good as the guesses. What a package made but never listed is left out if
  it isn't among the makers. With `--since`, a new branch that's put down to the wrong package is
  still left out. Without it, so is one with no maker, and any damage to another package's files.
- A finding has at most three makers, and none with half of the best score or less. A guess that
  fits more than three packages is dropped, as in a second when that many were being set up.
- Times can mislead. `--window` only suspects the last package to be installed, a folder's change of
  mode goes to whoever last wrote in it, and a file that's copied with its old time has no maker by
  that time. In a copy of the tree, a `changed` entry's time is the copy's.
- The time zone of dpkg's log is a guess. One zone is used for all of it, so times from before a
  change of clocks are off.
- A pattern only goes through a link that it names without braces or wildcards, so
  `'/{bin,sbin}/stray'` doesn't match /usr/bin/stray. Ignoring a link ignores all of the folder
  behind it.
- A baseline reads sparse files in full. An empty 20 GB /var/log/lastlog takes most of a minute.
- A package whose md5sums doesn't end its last line stops every survey that reads dpkg's database,
  even with `--no-checksums`.
- Changed modes, owners and link targets are only found with `--since`, since lists don't record
  them.
- Checksums are MD5, and a baseline is sealed with a CRC-32. They show accidents, but not forgeries.
- `--save` can't tell that FILE's folder is in the tree if it's only there by a bind mount below a
  folder that wasn't read, such as a skipped mount.
- A million entries take about 9 seconds and 530 MB on four cores, plus the time to read the files'
  contents. `--save` takes 700 MB and writes 85 MB, and `--since` takes 14 seconds and up to 1.5 GB.
  `--package` takes up to half as long again as `--expand`, since it needs both the branches and
  their entries.
