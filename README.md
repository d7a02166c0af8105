# leftovers

Surveys a Linux system tree against its package lists. It reports what's missing, altered or
unowned, groups the unowned entries into branches, and suggests which package made each. Links are
resolved inside the tree, so `/bin/ls` and `/usr/bin/ls` agree where the two folders are merged.

Build it with `stet release -o out/leftovers`, and put out/ on your PATH.

## An example

    mkdir -p tree/usr/bin tree/var/lib/bread/rolls tree/var/log now gone
    ln -s /usr/bin tree/bin
    touch tree/usr/bin/ls tree/var/lib/bread/rolls/1 tree/var/log/oven.log
    printf '%s\n' /bin/ls /bin/cat /var/lib /var/log > now/base.list
    printf '%s\n' /usr/bin/oven /var/lib/bread > gone/baker.list
    touch -d 2020-01-01 now/base.list gone/baker.list
    leftovers tree --installed now --former gone

That prints:

    missing   /usr/bin/cat  (base lists /bin/cat)
    leftover  /var/lib/bread/  (holds 2 entries, 0 bytes)
                listed: baker  (in its former file list)
    unowned   /var/log/oven.log
                possible: baker  (oven.log is named after its program oven)
    surveyed 12 entries: 1 missing, 1 leftover, 1 unowned

A tree that has a dpkg database needs no options. But dpkg forgets a purged package's files, so copy
the `.list` files from the tree's /var/lib/dpkg/info to a folder first, keeping their times. Then
purge the package, and give that folder to `--former`.

## Options

| Option | What it does |
|-|-|
| `--installed LISTS` | Adds installed packages, from one list or a folder of `NAME.list` files. A list has one path on each line. In a folder, `NAME.md5sums` gives checksums as md5sum prints them. |
| `--former LISTS` | Adds removed packages, or earlier versions, in the same way. |
| `--no-dpkg` | Doesn't read the tree's dpkg database or log. |
| `--ignore PATTERN` | Leaves out findings at or below a match, as in `/var/cache` or `'*.pyc'`. It never leaves out `unread` or `unchecked`. |
| `--expand` | Reports each entry of a branch separately. |
| `--window 10m` | Suspects a package of what was written this long after its installation. |
| `--no-checksums` | Doesn't compare contents. |
| `--cross-mounts` | Reads other file systems that are mounted in the tree. |
| `--json` | Prints one object for each finding, with `kind`, `path`, `is_folder`, `detail`, `packages` and `makers`. |

`--installed`, `--former` and `--ignore` can be repeated.

## The report

| Finding | Meaning | Exit code |
|-|-|-|
| `missing` | An installed package lists it, and it isn't there. | 1 |
| `altered` | Its checksum differs, or it isn't the regular file or folder that the lists need. | 1 |
| `leftover` | Only former packages list it, or something in it. | 1 |
| `unowned` | No package lists it, or anything in it. | 1 |
| `uncertain` | A listed path may lead to it, through a folder that wasn't read. | 3 |
| `unchecked` | Listed paths go into this folder, which wasn't read. | 3 |
| `unread` | It couldn't be read. | 3 |
| `skipped` | It's another file system. | 0 |

The highest code wins, and 2 means that the survey couldn't be made. The summary goes to standard
error. In both formats a backslash is written as `\\`, and an unprintable byte as `\xNN`.

A maker is `listed` if its former list has the branch. `likely` and `possible` are guesses, from:
- **Names:** of packages, and of the programs that they ship.
- **Neighbors:** who lists the folder around it, a file that it's named after, or a link's other end.
- **Times:** when dpkg's log says that each package was set up, or else when its list was written.

A million entries take about 13 seconds and 500 MB on four cores, plus the time to read the files'
contents.

## What's proved

These hold for the tree and the lists as they were read:
- Wherever a listed path resolves to, neither that entry nor a folder above it is classed as
  unowned. If the package is installed, they're all classed as owned.
- A branch collapses only if everything in it was read, and none of it is classed as owned or
  uncertain.
- Each entry that isn't classed as owned is in a branch, and a branch has nothing from outside it.
- Resolving a path always ends, and calls a name absent only from a folder that was fully read.

The compiler checks that the program only reads files, and at run time it's confined to the paths on
its command line.

The rest is only tested: reading the tree and the lists, that paths resolve as they do in Linux
(against the kernel, in random trees), that strays aren't classed as owned and that branches are as
large as they can be (against a slow model), checksums, the guesses, and turning all that into the
report. One test has the real dpkg install and purge packages.
