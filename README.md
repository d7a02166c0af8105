# leftovers

Surveys a Linux system tree against its package lists. It reports what's missing, altered or
unowned, groups the unowned entries into branches, and suggests which package made each. Links are
resolved inside the tree, so `/bin/ls` and `/usr/bin/ls` agree where the two folders are merged.

Build it with `stet release -o out/leftovers`, and put out/ on your PATH.

## An example

    mkdir -p tree/usr/bin tree/var/lib/bread/rolls tree/var/log now gone
    ln -s /usr/bin tree/bin
    touch tree/usr/bin/ls tree/var/lib/bread/rolls/1 tree/var/log/oven.log
    printf '%s\n' /bin/ls /bin/cat /var/lib /var/log > now/base.list
    printf '%s\n' /usr/bin/oven /var/lib/bread > gone/baker.list
    touch -d 2020-01-01 now/base.list gone/baker.list
    leftovers tree --installed now --former gone

That prints:

    missing   /usr/bin/cat  (base lists /bin/cat)
    leftover  /var/lib/bread/  (holds 2 entries, 0 bytes)
                listed: baker  (in its former file list)
    unowned   /var/log/oven.log
                possible: baker  (oven.log is named after its program oven)
    surveyed 12 entries: 1 missing, 1 leftover, 1 unowned

A tree that has a dpkg database needs no options. But dpkg forgets a purged package's files. So
before the purge, either save a baseline, as below, or copy the `.list` files from the tree's
/var/lib/dpkg/info to a folder, keeping their times, and give that folder to `--former`.

A list in /var/lib/dpkg/info that the status file doesn't account for counts as a former package's
too. One warning counts such lists and names the first, and it doesn't change the exit code.

## What did one package do?

A real system has thousands of findings before you touch it. Save a baseline first, and the report
has only what's happened since. Here, as root, we save a copy of Debian, install a package in it, run
that, purge it and compare:

    leftovers debian --save start.snap
    chroot debian apt-get install baker
    chroot debian oven --bake
    chroot debian apt-get purge baker
    leftovers debian --since start.snap

That might print:

    changed   /usr/bin/find  (mode 0755 -> 4755)
                possible: baker  (written while it was being set up or removed)
    changed   /usr/bin/sh  (target dash -> bash)
                likely: bash  (a link here leads to its files)
    removed   /etc/alternatives/pager
    unowned   /var/log/baker.log
                likely: baker  (baker.log is named after the package)

A baseline has every entry's type, mode, owner and group, links' targets, regular files' checksums,
and the installed packages with their lists and times. `--ignore` doesn't affect it. The tree can be
moved or copied afterward, since entries are matched by their paths that pass through no link.

With `--since`:
- The baseline's packages count as former ones too. One that was installed after the baseline and
  then purged isn't in it, so what that leaves is `unowned`, unless you give its list to `--former`.
- An entry is only `unowned` or `leftover` if it's new, or if it or a folder above it has lost its
  installed owner. So a new file in an old unowned folder is reported by itself.
- A `missing` or `altered` finding is left out if the tree had that kind at that path then.
- Any other entry that differs is `changed`, and may be `altered` too. The detail has each of
  `contents`, `target`, `mode` and `owner` that differs, or else a change of type, between `file`,
  `folder`, `link` and `special`. Times never count, nor does what a folder holds.
- Contents don't count if they match an installed package's checksum that's new for that file, as
  after an upgrade.
- An entry that's gone is `removed` if no installed package owned it then. A removed folder is one
  finding, even with `--expand`. A new entry that an installed package owns isn't reported.
- A regular file that's gone is also `removed` if no installed package lists it now, but dpkg's
  database still has an installed package's checksum for it, under any spelling. That happens when a
  package takes over another's file and is then purged. A file that an upgrade drops isn't reported.
- Where dpkg's database is read, its folder and /var/log/dpkg.log are never `changed` or `removed`.
- What either run couldn't read is `unread`, and a mount that either left out is `skipped`. Neither
  is evidence of a change or a removal.

## Only one package's findings

`--package NAME` leaves out the mess that isn't put down to that package, so that it doesn't affect
the exit code. In the first example, adding `--package base` prints:

    missing   /usr/bin/cat  (base lists /bin/cat)
    surveyed 12 entries: 1 missing, 2 left out

- A `missing` or `altered` finding is kept if NAME is one of its packages.
- An `unowned` or `leftover` branch is kept if NAME's former list has it, or if NAME is one of its
  makers, however weak the guess. It's also kept if NAME is a maker of any entry in it that
  `--expand` would show after `--ignore`. So /opt/x/baker.log keeps /opt/ for baker.
- With `--since`, every `missing`, `altered`, `changed` and `removed` finding is kept, whoever it
  names, and so is every `unowned` or `leftover` one that has no maker.
- All that tells of something that wasn't read is always kept: `uncertain`, `unchecked`, `unread`
  and `skipped`.
- `--ignore` comes first, so the summary only counts as left out what wasn't ignored.
- With `--expand`, each entry is kept or left out by itself, unless that would change whether the
  survey is clean. Then the entries of the kept branches are shown instead.

NAME has to be spelled as the report prints it. The survey stops with exit code 2 unless it's an
installed or former package, or one that's in dpkg's log.

## Options

| Option | What it does |
|-|-|
| `--installed LISTS` | Adds installed packages, from one list or a folder of `NAME.list` files. A list has one path on each line. In a folder, `NAME.md5sums` gives checksums as md5sum prints them. |
| `--former LISTS` | Adds removed packages, or earlier versions, in the same way. |
| `--no-dpkg` | Doesn't read the tree's dpkg database or log. |
| `--ignore PATTERN` | Leaves out findings at or below a match, as in `/var/cache` or `'*.pyc'`. It also leaves out an `unowned` or `leftover` folder that was fully read, isn't empty, and holds only what's ignored. It never leaves out `unread` or `unchecked`. |
| `--package NAME` | Reports only that package's mess and what wasn't read, and with `--since`, all damage and the strays that have no maker. With several names, a finding needs only one. |
| `--expand` | Reports each entry of a branch separately. |
| `--window 10m` | Suspects the last package to be installed of what was written up to this long afterward. |
| `--no-checksums` | Doesn't compare contents. |
| `--cross-mounts` | Reads other file systems that are mounted in the tree. |
| `--json` | Prints one object for each finding, with `kind`, `path`, `is_folder`, `detail`, `packages` and `makers`. |
| `--save FILE` | Records a baseline, and reports only `unchecked`, `unread` and `skipped`. FILE has to be outside the tree, and is replaced whole or not at all. |
| `--since FILE` | Reports only what has changed since that baseline. A damaged one is refused. |

`--save` and `--since` can't be given together, or with `--no-checksums`. Nor can `--save` be given
with `--package`.

`--installed`, `--former`, `--ignore` and `--package` can be repeated. A folder of lists that has no
`NAME.list` directly in it stops the survey, and so does a list or a file of checksums that's a link
out of it.

## The report

| Finding | Meaning | Exit code |
|-|-|-|
| `missing` | An installed package lists it, and it isn't there. | 1 |
| `altered` | Its checksum differs, or it isn't the regular file or folder that the lists need. | 1 |
| `changed` | It differs from the baseline. | 1 |
| `removed` | The baseline has it, and it's gone. No installed package owned it then, or one has lost it. | 1 |
| `leftover` | Only former packages list it, or something in it. | 1 |
| `unowned` | No package lists it, or anything in it. | 1 |
| `uncertain` | A listed path may lead to it, through a folder that wasn't read. | 3 |
| `unchecked` | An installed or former package's paths go into this folder, which wasn't read. | 3 |
| `unread` | It couldn't be read. | 3 |
| `skipped` | It's another file system. | 0 |

The highest code wins, and 2 means that the survey couldn't be made. The summary goes to standard
error. In both formats a backslash is written as `\\`, and an unprintable byte as `\xNN`.

A maker is `listed` if its former list has the branch. `likely` and `possible` are guesses, from:
- **Names:** of packages, and of the programs that they ship.
- **Neighbors:** who lists the folder around it, a file that it's named after, or a link's other end.
- **Times:** when dpkg's log says that each package was set up, or else when its list was written.

A `changed` entry's makers come only from its status-change time, and from where a repointed link
now leads. A `removed` one has none.

A million entries take about 9 seconds and 530 MB on four cores, plus the time to read the files'
contents. `--save` takes 700 MB and writes 85 MB, and `--since` takes 14 seconds and up to 1.5 GB.
`--package` takes up to half as long again as `--expand`, since it needs both the branches and their
entries.

## Limits

- A folder that's listed only by way of a link inside an unread folder can be called unowned. The
  exit code is then 3.
- A list that was cut at a line's end can't be told from a whole one.
- Nothing in dpkg's own folder, /var/lib/dpkg, is reported as unowned or leftover. Nor is a
  configuration file that an installed package has dropped, while the status file names it.
- `--since` can't see that a package has lost a link, or a file with no checksum, to one that took
  it over. Nor does it report an entry that's gone if an installed package owned its place without
  needing it, as with a path that dpkg has diverted away, or the folder behind a listed link.
- `--since` doesn't report a new package's missing files if their folder was already missing at the
  baseline, nor a diversion that outlives its package and moved no file.
- `--package` is only as good as the guesses. What a package made but never listed is left out if
  it isn't among the makers. With `--since`, a new branch that's put down to the wrong package is
  still left out. Without it, so is one with no maker, and any damage to another package's files.
- A finding has at most three makers, and none with half of the best score or less. A guess that
  fits more than three packages is dropped, as in a second when that many were being set up.
- Times can mislead. `--window` only suspects the last package to be installed, a folder's change of
  mode goes to whoever last wrote in it, and a file that's copied with its old time has no maker by
  that time. In a copy of the tree, a `changed` entry's time is the copy's.
- The time zone of dpkg's log is a guess, and one zone is used for all of it.
- A pattern only goes through a link that it names without braces or wildcards, so
  `'/{bin,sbin}/stray'` doesn't match /usr/bin/stray. Ignoring a link ignores all of the folder
  behind it.
- A baseline reads sparse files in full. An empty 20 GB /var/log/lastlog takes most of a minute.
- A package whose md5sums doesn't end its last line stops every survey that reads dpkg's database,
  even with `--no-checksums`.
- Changed modes, owners and link targets are only found with `--since`, since lists don't record
  them.
- Checksums are MD5, and a baseline is sealed with a CRC-32. They show accidents, but not forgeries.
- `--save` can't tell that FILE's folder is in the tree if it's only there by a bind mount below a
  folder that wasn't read, such as a skipped mount.

## What's proved

Most of these rules are proved of one step of a run. That a run hands each step the right tree,
lists, patterns and names is only tested, as is all that's in the next section.

**The findings** of a plain survey, for the tree and the lists as they were read, and before
`--ignore` and `--package`. Here an entry is *owned* if it's the root, or if an installed package's
path needs it or something inside it.
- The entry that a listed path resolves to is never called unowned, by itself or in a branch. If the
  package is installed, it isn't called leftover or uncertain either.
- A branch is one finding only if all of it was read, and none of it is owned.
- Each entry that isn't owned is in exactly one leftover, unowned or uncertain finding, and an owned
  one is in none. `leftover` needs a former package that lists part of it, and `uncertain` needs a
  listed path that goes into something unread.
- Each entry that was marked as unread is reported so, and each mount that was left out is reported
  as skipped.
- Each path that an installed package expects is reported, unless it's there and nothing that was
  read contradicts its checksum. Nothing else is called missing or altered.
- Any package's path that goes into something unread is reported as unchecked, and nothing else is.
- A name is only called missing from a folder that was fully read and has no such entry.

**The findings of `--since`,** for the tree, the lists and the baseline as they were read, and before
`--ignore` and `--package`.
- The first two rules above still hold.
- If every listed path could be followed, an entry is in a leftover, unowned or uncertain finding
  just if it isn't owned, and either it's new, or it or a folder above it has lost its owner. It's
  in only one.
- An entry that's in both is only called changed if its type, target, mode, owner or checksum
  differs. A mount's mode and owner don't count, nor does a checksum that's newly listed for that
  file. Each such entry is reported as changed, leftover, unowned or uncertain, unless it's dpkg's.
- An entry is only called removed if what was read shows that it's gone, and either it wasn't owned
  then, or it's a regular file that has one of dpkg's unlisted checksums and no installed package's
  listing. Each such entry is reported, by itself or with a folder above it, unless it's dpkg's.
  Whether two paths spell the same file is only tested.
- Each missing, altered or unchecked finding of a plain survey is kept, unless it's one of the first
  two and the baseline had that kind at that path. No other is added.
- Whatever either run marked as unread or left out as a mount is reported so.

**`--package`.** These rules take each finding's packages and makers as given. So they don't prove
that a package with a clean report left no mess.
- It never adds a finding or rewords one.
- A NAME is refused just if it's neither a package that was read nor a name that was found in dpkg's
  log. The run then stops.
- No baseline is saved.
- With `--since`, it never leaves out what's missing, altered, changed or removed.
- It never leaves out a leftover that a NAME's former list has.
- It leaves out just two sorts of finding. One is a missing or altered one with no NAME among its
  packages, without `--since`. The other is an unowned or leftover one that no NAME's former list
  has, and that has no NAME among its makers or those of the entries in its branch. With `--since`,
  that one also has to have some maker.
- With `--expand`, it only departs from that rule for unowned and leftover entries, and only if the
  rule would change whether the report is clean.
- Its report is clean with `--expand` just if it's clean without.

With `--expand`, the proofs of that last rule and of the one about former lists assume that the
option does nothing but split branches into their entries, which is only tested.

**The lists.**
- Each line of a list, unless it's empty, becomes a listed path, and no path is made up. A line is
  only refused for a NUL byte. Refusing a dpkg list that ends inside a line is only tested.
- No line of a plain `NAME.md5sums` is passed over.
- Each `--installed` or `--former` gives at least one package, or else stops the survey.
- Each path in a dpkg package's list or configuration files stays listed, and so does its diverted
  place. The list's files are looked for where dpkg put them, with their own checksums.
- If a path has left a dpkg package's list but still has its checksum, it's found, at the place
  where dpkg put the file, unless it's marked `remove-on-upgrade`. No checksum is made up.
- dpkg's log changes nothing that's listed. The times that are taken from it are only tested.

**The rest of a run.**
- Unless `--no-checksums` is given, each regular file that an installed package has a checksum for
  is checksummed, or else marked as unread.
- Each regular file is checksummed, or else marked as unread, before a baseline is saved.
- If the survey finishes, and an entry was marked as unread, now or in the baseline, or a listed
  path is unchecked, the exit code is 3, whatever the options.
- Only the file that `--save` names is written, and only after it has passed the check that it's
  outside the tree. That check itself is only tested.
- `--ignore` drops just the findings that a pattern covers, and the unowned or leftover folders that
  were fully read, aren't empty, and hold only entries that are ignored in one of those two ways.
  It never drops an unread or unchecked finding, and changes none that it keeps.
- Resolving a path always ends.

The compiler checks that the program changes no file but by that one save, and at run time it's
confined to the paths on its command line. The proofs don't rule out a panic, such as for an index
that's checked at run time.

## What's only tested

| Where the proofs stop | What tests it |
|-|-|
| That the scan records the tree as it is, and marks what it couldn't read | A slow model, a failure of each disk call in turn, and real modes 000, 111 and 444. Mounts are only simulated. |
| That paths resolve as they do in Linux, and never to the host's files | The kernel, in random trees, and real links to the host |
| Which folders and links a path needs, and which entries a hidden link makes uncertain | The model, and worlds whose closed folders hide links |
| Finding the list files, passing them all to the survey, and parsing a checksum's line and dpkg's status, journal and diversions | The model, examples, files cut inside each line, and the real dpkg installing and purging packages, or being killed as it does |
| That each list in dpkg's database counts, and the warning about those with no record | Generated status files and lists |
| Which links leave a folder of lists | The kernel, in folders of random links |
| That a checksum is right | md5sum |
| What a pattern matches, and that a run applies its patterns | The model, and examples with wildcards |
| That `--expand` never changes whether a survey is clean | Generated trees, lists and patterns, with and without `--package` |
| That a run narrows by its names, which entries it shows if `--expand` would change its outcome, and the count of what's left out | The model, against the whole program's JSON report, and examples |
| Which packages a fault names, finding the names in dpkg's log, and how a name is printed | Examples, and the real dpkg |
| That a log's last line counts for nothing if it's cut | A cut at each byte of it, in either log |
| That a lost file is found under any spelling, only by an installed package's checksum, and though the status file still names it | The model, with links in either tree, examples, and the real dpkg taking files over and dropping them |
| Spelling an entry's path, reporting branches as large as they can be, printing, and the other exit codes | The model, against the whole program's text report, and examples of JSON |
| That a baseline reads back as it was saved, and that a damaged one is refused | A sample that's cut at each byte, and has each bit flipped |
| That FILE is replaced whole or not at all | A kill, a power loss and a failing disk at each step |
| That a FILE inside the tree is refused | Real links of each sort. A bind mount is only simulated. |
| That an unchanged tree is clean, that the baseline's packages count as former ones, and that a removed folder is one finding | The model, generated trees, and the real dpkg |
| The wording of a change, and which entries are dpkg's | Examples, and the model for types, targets and modes |
| The guesses at a maker, and the times and time zone of dpkg's log | Examples, and generated upgrades for the zone |
