// The folders that all software shares. Their names and their owners say nothing about who put a
// file there: base-files lists /tmp, and /usr/share/man isn't named after the program man.
import ./tree { Id, Tree, root }

const common: Set<Text> = Set.of(
  """
    /etc/alternatives /etc/default /etc/opt /etc/profile.d /etc/skel /run/lock /usr/bin /usr/games
    /usr/include /usr/lib /usr/lib64 /usr/libexec /usr/local /usr/local/bin /usr/local/etc
    /usr/local/lib /usr/local/man /usr/local/sbin /usr/local/share /usr/local/share/man /usr/sbin
    /usr/share /usr/share/dict /usr/share/doc /usr/share/info /usr/share/locale /usr/share/man
    /usr/share/misc /usr/src /var/backups /var/cache /var/lib /var/lib/misc /var/local /var/lock
    /var/log /var/mail /var/opt /var/run /var/spool /var/tmp
    """.words()
    .map(path => "{path}")
)

// Each folder at the top of the tree is common too.
pub fn is_common(tree: Tree, id: Id) -> Bool {
  entry = tree.entries[id]
  entry.shape is :folder and (entry.parent == root or common.has(tree.path_of(id)))
}
