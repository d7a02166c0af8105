#!/bin/sh
# Has the real dpkg install and remove packages in a tree with merged folders, and surveys it.
set -eu
. "$(dirname "$0")/reports.sh"
umask 022
PATH=$PATH:/usr/sbin:/sbin
command -v dpkg-deb > /dev/null || { echo "dpkg isn't installed" > "$SKIP_FILE"; exit 0; }

# The log is then in a zone that the survey has to work out.
export TZ=ZONE-5:30

mkdir -p tree/usr/bin tree/var/lib/dpkg/updates tree/var/lib/dpkg/info tree/var/log saved
ln -s usr/bin tree/bin
touch tree/var/lib/dpkg/status

in_tree() {
  dpkg --root="$PWD/tree" --log="$PWD/tree/var/log/dpkg.log" --force-not-root \
    --force-script-chrootless "$@" > dpkg.out 2>&1 || { cat dpkg.out; exit 1; }
}

# Installs the package $1, with the script $2 as its postinst, and the remaining paths as its files.
# It may take over the files of a package named giver.
install_package() {
  name=$1
  mkdir -p "$name/DEBIAN"
  printf 'Package: %s\nVersion: 1\nArchitecture: all\nMaintainer: A\nDescription: a\n' "$name" \
    > "$name/DEBIAN/control"
  echo 'Replaces: giver' >> "$name/DEBIAN/control"
  printf '#!/bin/sh\ncd "%s/tree"\n%s\n' "$PWD" "$2" > "$name/DEBIAN/postinst"
  chmod +x "$name/DEBIAN/postinst"
  shift 2
  for path in "$@"; do
    mkdir -p "$name/$(dirname "$path")"
    echo "$name" > "$name/$path"
    case $path in
      etc/*) echo "/$path" >> "$name/DEBIAN/conffiles" ;;
      *) (cd "$name" && md5sum "$path" >> DEBIAN/md5sums) ;;
    esac
  done
  dpkg-deb --build "$name" > /dev/null
  in_tree --install "$name.deb"
}

install_package base true bin/sh bin/cat bin/ls etc/profile var/log/README
touch -d 2001-01-01 tree/var/log/oven.log

# The pauses give the file a second that's this package's alone.
install_package quiet 'sleep 2; touch etc/mystery; sleep 2' usr/bin/hush
install_package baker true usr/bin/oven var/lib/bread/recipe
install_package keeper true etc/keeper.conf
mkdir tree/var/lib/bread/rolls
echo 123 > tree/var/lib/bread/rolls/1

cp -p tree/var/lib/dpkg/info/*.list saved
in_tree --purge baker quiet
in_tree --remove keeper
rm tree/usr/bin/cat
echo changed | tee tree/usr/bin/ls > tree/etc/profile
touch -d 2001-01-01 tree/etc/keeper.conf tree/var/log/dpkg.log
find tree/var/lib/bread -exec touch -d 2001-01-01 {} +

expect_report 1 tree --former saved <<'END'
missing   /usr/bin/cat  (base lists /bin/cat)
altered   /etc/profile  (this configuration file was edited; listed by base)
altered   /usr/bin/ls  (its contents differ; base lists /bin/ls)
leftover  /etc/keeper.conf
            listed: keeper  (in its former file list; keeper.conf is named after the package)
leftover  /var/lib/bread/  (holds 2 entries, 4 bytes)
            listed: baker  (in its former file list)
unowned   /etc/mystery
            possible: quiet  (written while it was being set up or removed)
unowned   /var/log/dpkg.log
            likely: dpkg  (dpkg.log is named after the package)
unowned   /var/log/oven.log
            possible: baker  (oven.log is named after its program oven)
END

# The whole job with a baseline: save, install, run, purge and compare. No list is copied.
mkdir -p tree/etc/alternatives
ln -s /usr/bin/ls tree/etc/alternatives/pager
ln -s sh tree/usr/bin/shell
install_package old true usr/bin/old var/lib/old/data
touch tree/var/lib/old/made
"$PROGRAM" tree --save start.snap
"$PROGRAM" tree --since start.snap

sleep 2
install_package rogue \
  'chmod u+s usr/bin/sh; ln -sf ls usr/bin/shell; rm etc/alternatives/pager; sleep 2' usr/bin/rogue
echo ran > tree/var/log/rogue.log
in_tree --purge rogue old
touch -d 2001-01-01 tree/var/log/rogue.log tree/var/lib/old/made tree/var/lib/old

expect_report 1 tree --since start.snap <<'END'
changed   /usr/bin/sh  (mode 0644 -> 4644)
            possible: rogue  (written while it was being set up or removed)
changed   /usr/bin/shell  (target sh -> ls)
            likely: base  (a link here leads to its files)
removed   /etc/alternatives/pager
leftover  /var/lib/old/  (holds 1 entry, 0 bytes)
            listed: old  (in its former file list; old is named after the package)
unowned   /var/log/rogue.log
            likely: rogue  (rogue.log is named after the package)
END

# Only the log still has rogue's name.
expect_report 1 tree --since start.snap --package rogue <<'END'
changed   /usr/bin/sh  (mode 0644 -> 4644)
            possible: rogue  (written while it was being set up or removed)
changed   /usr/bin/shell  (target sh -> ls)
            likely: base  (a link here leads to its files)
removed   /etc/alternatives/pager
unowned   /var/log/rogue.log
            likely: rogue  (rogue.log is named after the package)
END
"$PROGRAM" tree --since start.snap --package keeper --ignore /etc/alternatives --ignore '/usr/bin/sh*'

# giver loses two files to a package that's then purged. The upgrade of shedder drops two on purpose.
install_package giver true bin/given etc/given.conf bin/kept
install_package shedder true bin/shed etc/shed.conf
"$PROGRAM" tree --save start.snap
install_package taker true bin/given etc/given.conf
in_tree --purge taker
rm -r shedder
mkdir -p shedder/DEBIAN
echo 'remove-on-upgrade /etc/shed.conf' > shedder/DEBIAN/conffiles
install_package shedder true bin/new
[ ! -e tree/usr/bin/shed ] && [ ! -e tree/etc/shed.conf ] || exit 1

expect_report 1 tree --since start.snap <<'END'
removed   /etc/given.conf
removed   /usr/bin/given
END
