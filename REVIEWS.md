# Reviews

## 2027-01-09, at 49f4c2f
Two small bugs. None was found in ownership, branches, baselines or the handling of what's unread.

Tried on the built program:
- A copy of Debian's /usr and dpkg database, with 134,557 entries: plain, `--save`, `--since` and
  `--package`, each in seconds.
- The real dpkg, with obsolete, `remove-on-upgrade` and diverted configuration files, `Replaces`,
  an unpacked package, and a cut status file, list and log.
- 6,124 random trees with links, for NOTES.md's rules 8, 9 and 12, and for what `--package` keeps and
  counts, with and without `--since`, `--ignore` and `--expand`.
- 9,389 odd file names, odd list names and patterns, 300 patterns at once, 3,000 nested folders, a
  4.4 GB file, the most extreme times, and modes 000, 111 and 444.
- A baseline read from a pipe, and one saved to a device or over a hard link into the tree.

Mounts weren't tried.

### Bugs
1. **A pattern doesn't go through a link that it names by braces or a wildcard.**

       mkdir -p t/usr/bin t/usr/sbin; ln -s usr/bin t/bin; ln -s usr/sbin t/sbin
       touch t/usr/bin/stray t/usr/sbin/stray; printf '/bin\n/sbin\n' > p.list
       leftovers t --installed p.list --ignore '/{bin,sbin}/stray'

   It should ignore both and exit with 0, as `--ignore /bin/stray --ignore /sbin/stray` does, since
   NOTES.md says that a pattern from the root matches "also through links". It reports both as
   `unowned`, and exits with 1. So does `'/*bin/stray'`.
2. **A log that's cut inside a name makes the stump a known package.** In a tree where dpkg has
   installed only baker, end dpkg.log with `2027-01-09 12:00:00 status installed bak` and no line
   feed, as a full disk might, and run `--package bak`. It should stop with exit code 2, by rule 13,
   since no package has that name. It prints `1 left out`, and exits with 0. It takes a slip that
   equals the stump, so it will be rare.

### For the owner to decide
Each of these follows README.md or NOTES.md, except where it says otherwise. But each was seen to
leave out mess that a user would want to hear of, with no warning.

1. **`--package` misses what's done in a busy second.** Install rogue with three small packages in
   one `dpkg -i`, with a postinst that runs `chmod u+s /usr/bin/sh` and makes /etc/mystery. The time
   fits four packages, so both findings have no maker, and `--since s --package rogue` is clean.
   Any package with a few dependencies could meet this.
2. **`--package` misses a leftover that the package's own list names.** Remove p1 to p4, which each
   have a configuration file in /etc/vendor. The branch's makers are p1 to p3, so `--package p4` is
   clean. It's clean with `--expand` too, though `--expand` alone prints /etc/vendor/p4.conf with
   `listed: p4`. That isn't a guess, and the ticket keeps a finding if NAME is among its makers.
3. **`--since` misses a file that a package took over and then deleted.** Save a baseline, install
   baker, which `Replaces` base and ships its /usr/bin/cat, and purge baker. The file is gone and
   base is still installed, but there's "nothing to report". README.md's limits don't give this
   case. They do give a diversion that's never undone, which loses /usr/bin/find just as quietly.
4. **A maker with half of the best score or less is dropped,** even if that leaves fewer than three.
   No page says so. If baker's postinst makes /var/lib/base/x.baker beside base's x, only base is
   named, and `--package baker` leaves it out.
5. **`--package` loses a `changed` entry whenever its time is off.** Rogue's `chmod u+s` fails
   `--since s --package rogue`, but passes in a later `cp -a` of the tree, though README.md says
   that the tree can be copied. It also passes if the tree was built in UTC, and rogue was installed
   and purged with `TZ=EST5`.
6. **Ignoring a link ignores all of the folder behind it.** With /etc/alternatives/jre leading to
   /usr/lib/jvm, `--ignore /etc/alternatives/jre` also hides a `missing` file in /usr/lib/jvm.
7. **An old missing folder hides a new package's missing files.** If /usr/share/doc was missing at
   the baseline, `--since s --package baker` is clean though baker's files there are missing too.
