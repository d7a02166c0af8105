#!/bin/sh
# Kills the real dpkg as it replaces one build of a package with another. The tree has to be clean by
# the journal, just as it is once dpkg has folded that into the status file.
set -eu
umask 022
PATH=$PATH:/usr/sbin:/sbin
command -v dpkg-deb > /dev/null || { echo "dpkg isn't installed" > "$SKIP_FILE"; exit 0; }

# Each is an architecture and a Multi-Arch field. The last two can be installed side by side.
builds="all-no amd64-no i386-foreign amd64-same i386-same"

for build in $builds; do
  mkdir -p "$build/DEBIAN" "$build/etc"
  printf 'Package: p\nVersion: 1\nArchitecture: %s\nMulti-Arch: %s\nMaintainer: A\nDescription: a\n' \
    "${build%-*}" "${build#*-}" > "$build/DEBIAN/control"
  printf '#!/bin/sh\n[ -z "$INTERRUPT" ] || kill -9 $PPID\n' > "$build/DEBIAN/postinst"
  chmod +x "$build/DEBIAN/postinst"
  echo /etc/p.conf > "$build/DEBIAN/conffiles"
  case $build in *-same) echo shared ;; *) echo "$build" ;; esac > "$build/etc/p.conf"
  touch "$build/file-$build"
  dpkg-deb --build "$build" > /dev/null
done

in_tree() {
  dpkg --root="$PWD/tree" --log=/dev/null --force-not-root --force-script-chrootless \
    --force-architecture --force-unsafe-io "$@" < /dev/null > dpkg.out 2>&1
}

expect_clean() {
  "$PROGRAM" tree > out 2>&1 || { echo "$from to $to, $1:"; cat out; exit 1; }
}

for from in $builds; do
  for to in $builds; do
    rm -rf tree
    mkdir -p tree/var/lib/dpkg/updates tree/var/lib/dpkg/info
    touch tree/var/lib/dpkg/status
    in_tree --install "$from.deb"
    (export INTERRUPT=yes; in_tree --install "$to.deb") 2> /dev/null || true
    [ -e tree/var/lib/dpkg/updates/0000 ] || { cat dpkg.out; exit 1; }
    expect_clean "by the journal"

    in_tree --set-selections
    [ ! -e tree/var/lib/dpkg/updates/0000 ]
    expect_clean "by the status file"
  done
done
