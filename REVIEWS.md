# Reviews

## 2027-01-09, at 49f4c2f
Two small bugs. None was found in ownership, branches, baselines or the handling of what's unread.

Tried on the built program:
- A copy of Debian's /usr and dpkg database, with 134,557 entries: plain, `--save`, `--since` and
  `--package`, each in seconds.
- The real dpkg, with obsolete, `remove-on-upgrade` and diverted configuration files, `Replaces`,
  an unpacked package, and a cut status file, list and log.
- 6,124 random trees with links, for NOTES.md's rules 8, 9 and 12, and for what `--package` keeps and
  counts, with and without `--since`, `--ignore` and `--expand`.
- 9,389 odd file names, odd list names and patterns, 300 patterns at once, 3,000 nested folders, a
  4.4 GB file, the most extreme times, and modes 000, 111 and 444.
- A baseline read from a pipe, and one saved to a device or over a hard link into the tree.

Mounts weren't tried.

### Bugs
1. **A pattern doesn't go through a link that it names by braces or a wildcard.**

       mkdir -p t/usr/bin t/usr/sbin; ln -s usr/bin t/bin; ln -s usr/sbin t/sbin
       touch t/usr/bin/stray t/usr/sbin/stray; printf '/bin\n/sbin\n' > p.list
       leftovers t --installed p.list --ignore '/{bin,sbin}/stray'

   It should ignore both and exit with 0, as `--ignore /bin/stray --ignore /sbin/stray` does, since
   NOTES.md says that a pattern from the root matches "also through links". It reports both as
   `unowned`, and exits with 1. So does `'/*bin/stray'`.
2. **A log that's cut inside a name makes the stump a known package.** In a tree where dpkg has
   installed only baker, end dpkg.log with `2027-01-09 12:00:00 status installed bak` and no line
   feed, as a full disk might, and run `--package bak`. It should stop with exit code 2, by rule 13,
   since no package has that name. It prints `1 left out`, and exits with 0. It takes a slip that
   equals the stump, so it will be rare.

### For the owner to decide
Each of these follows README.md or NOTES.md, except where it says otherwise. But each was seen to
leave out mess that a user would want to hear of, with no warning.

1. **`--package` misses what's done in a busy second.** Install rogue with three small packages in
   one `dpkg -i`, with a postinst that runs `chmod u+s /usr/bin/sh` and makes /etc/mystery. The time
   fits four packages, so both findings have no maker, and `--since s --package rogue` is clean.
   Any package with a few dependencies could meet this.
2. **`--package` misses a leftover that the package's own list names.** Remove p1 to p4, which each
   have a configuration file in /etc/vendor. The branch's makers are p1 to p3, so `--package p4` is
   clean. It's clean with `--expand` too, though `--expand` alone prints /etc/vendor/p4.conf with
   `listed: p4`. That isn't a guess, and the ticket keeps a finding if NAME is among its makers.
3. **`--since` misses a file that a package took over and then deleted.** Save a baseline, install
   baker, which `Replaces` base and ships its /usr/bin/cat, and purge baker. The file is gone and
   base is still installed, but there's "nothing to report". README.md's limits don't give this
   case. They do give a diversion that's never undone, which loses /usr/bin/find just as quietly.
4. **A maker with half of the best score or less is dropped,** even if that leaves fewer than three.
   No page says so. If baker's postinst makes /var/lib/base/x.baker beside base's x, only base is
   named, and `--package baker` leaves it out.
5. **`--package` loses a `changed` entry whenever its time is off.** Rogue's `chmod u+s` fails
   `--since s --package rogue`, but passes in a later `cp -a` of the tree, though README.md says
   that the tree can be copied. It also passes if the tree was built in UTC, and rogue was installed
   and purged with `TZ=EST5`.
6. **Ignoring a link ignores all of the folder behind it.** With /etc/alternatives/jre leading to
   /usr/lib/jvm, `--ignore /etc/alternatives/jre` also hides a `missing` file in /usr/lib/jvm.
7. **An old missing folder hides a new package's missing files.** If /usr/share/doc was missing at
   the baseline, `--since s --package baker` is clean though baker's files there are missing too.

## 2027-01-09, a second review, at 4d29566
One more bug, in the times from dpkg's log. The code is the same as above, so those two still stand.

Tried on the built program, where the first review didn't look:
- The real dpkg, with two architectures, a change of architecture, upgrades, a package that
  disappears or conflicts, a failing postinst, odd file names, and a folder that becomes a link.
- 22,518 random damages to the status file, journal, diversions, list, checksums and log, with dates
  from year 0 to 9999. None made it panic, and each refusal was one line.
- 20,000 packages with 400,000 logged actions and 100,000 strays, in 1 to 3 seconds. It took 78 once
  the log also had a clock jump of years inside one action. That isn't counted, as no real log is so
  long.
- Saves that race each other and `--since`, are killed, or hit a size limit. A file that grows while
  it's read, a tree that's swapped during a save, a tree inside a tree, and few file descriptors.
- Lists from pipes, the report fed back as a list, and full or closed outputs.
- The real mounts in /dev, which were skipped, and refused by `--save`, as README.md says.

`--cross-mounts` and bind mounts weren't tried.

### Bugs
1. **An upgrade can be taken for a time zone, and then `--package` passes that package's mess.**
   With the real dpkg, all in UTC: install baker 1 and `--save s`. 15 minutes after the install,
   upgrade to baker 2, whose postinst runs `chmod u+s /usr/bin/sh` and makes /etc/mystery. Purge
   baker, and run `--since s --package baker`.

   It should report both and exit with 1, since the log shows that baker, and nothing else, was being
   set up in that second. It prints `2 left out`, and exits with 0, with no warning. Without
   `--package`, neither finding has a maker. Without `--since`, /etc/mystery is rightly baker's.

   The earlier version's list does the same by `--former`, which needs no waiting:

       mkdir -p t/etc t/var/log t/var/lib/dpkg; touch t/var/lib/dpkg/status
       echo /etc > base.list; echo /usr/bin/oven > baker.list
       printf '2027-01-08 %s baker:all 1 2\n' '12:00:00 install' '12:15:00 upgrade' \
         > t/var/log/dpkg.log
       touch -d '2027-01-08 12:00Z' baker.list; touch -d '2027-01-08 12:15Z' t/etc/mystery
       leftovers t --installed base.list --former baker.list --ignore /var/log --package baker

   That exits with 0. It does so too with the upgrade and the file at 12:14:55, 12:15:05, 13:00:00 or
   23:30:03, but is right at 12:14:54 and 12:15:06. So about one such test in 80 would pass by
   chance, and one that's run on the hour could pass every time.

### For the owner to decide
None of these breaks a stated rule, but each was seen. The first five pass as clean with no warning.

1. **`--package` passes a package that deletes another's file.** Rogue's postinst removes base's
   /usr/bin/cat. That's `missing`, with only base among its packages, so `--since s --package rogue`
   is clean, as the ticket says. Deleting a file that nobody owns does fail it.
2. **`--window` only suspects the last package to be installed.** Install baker, install another two
   seconds later, and then write /var/lib/crumbs, as running baker would. Only the other is named,
   and `--package baker` is clean. A test asks for this, but README.md suspects any package within
   the window.
3. **A folder's change of mode goes to whoever last wrote in it.** Rogue's `chmod 777 /etc` fails
   `--since s --package rogue`. Once another package installs a file in /etc, that one is named
   instead, and rogue passes.
4. **A new file that keeps an old time has no maker.** Rogue's postinst runs `cp -p /usr/bin/cat
   /usr/bin/extra`. It's `unowned`, but `--since s --package rogue` is clean.
5. **A diversion that outlives its package isn't reported,** if it moved no file. `--since` is clean
   after the purge, since dpkg's folder is excused.
6. **A sparse file is read in full for a baseline.** An empty 20 GB /var/log/lastlog took `--save` 48
   seconds and `--since` 33. That file's size goes by the highest user id, so it can be far larger.
7. **One hand-made package can stop every survey.** dpkg installs a package whose md5sums doesn't end
   its last line. The survey then exits with 2, even with `--no-checksums`.
