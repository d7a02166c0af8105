#!/bin/sh
# Runs the built program, $PROGRAM, on real links and odd files. It starts in an empty folder.
set -eu
. "$(dirname "$0")/reports.sh"

# An absolute link names a folder that exists both in the tree and on the host.
mkdir -p host "tree$PWD/host" tree/usr/bin lists
touch host/outside "tree$PWD/host/inside" tree/usr/bin/ls
ln -s "$PWD/host" tree/data
ln -s usr/bin tree/bin
printf '/bin/ls\n/data/inside\n' > lists/core.list
expect_report 0 tree --installed lists < /dev/null

# Contents come from the tree's side of such a link too, and so does dpkg's database.
mkdir -p host/db/info "debian$PWD/host/db/info" debian/var/lib
ln -s "$PWD/host/db" debian/var/lib/dpkg
ln -s "$PWD/host" debian/data
for side in host "debian$PWD/host"; do
  echo "$side" > "$side/both"
  printf 'Package: p\nStatus: install ok installed\n' > "$side/db/status"
  echo /data/both > "$side/db/info/p.list"
done
echo "$(md5sum < "debian$PWD/host/both" | cut -c 1-32)  data/both" > "debian$PWD/host/db/info/p.md5sums"
echo /data/outside >> host/db/info/p.list
expect_report 0 debian < /dev/null

# A name that isn't UTF-8 matches its listing byte for byte, and a pipe is never opened.
touch "$(printf 'tree/usr/\377')" "$(printf 'tree/usr/\376')"
printf '/usr/\377\n' >> lists/core.list
mkfifo tree/usr/pipe
touch -d 2001-01-01 lists/core.list
expect_report 1 tree --installed lists <<'END'
unowned   /usr/pipe
unowned   /usr/\xfe
END

# An odd package is named as the report prints it, and no other way.
mkdir odd bare
echo /gone > "$(printf 'odd/a\377\n\\.list')"
expect_report 1 bare --installed odd --package 'a\xff\x0a\\' <<'END'
missing   /gone  (listed by a\xff\x0a\\)
END
for name in "$(printf 'a\377\n\\')" "$(printf 'a\nb')" ''; do
  expect_report 2 bare --installed odd --package "$name" < /dev/null
  [ "$(wc -l < err)" = 1 ]
done

# Checksums agree with md5sum's at each size around a block's end, and on a file of many chunks.
mkdir summed sums
for size in $(seq 0 130) 3000001; do seq 1000000 | head -c "$size" > "summed/$size"; done
touch sums/p.list "$(printf 'summed/\377\n\\')"
(cd summed && md5sum -- *) > sums/p.md5sums
expect_report 0 summed --installed sums < /dev/null
echo >> summed/3000001
expect_report 1 summed --installed sums <<'END'
altered   /3000001  (its contents differ; listed by p)
END

expect_report 2 missing --installed lists < /dev/null
