#!/usr/bin/env python3
# Checks path resolution against Linux's own, by openat2 with RESOLVE_IN_ROOT, in random trees.
import ctypes, errno, json, os, random, struct, subprocess, sys

libc = ctypes.CDLL(None, use_errno=True)
SYS_OPENAT2, RESOLVE_IN_ROOT = 437, 0x10


def place_of(root, path):
    """Returns the inode that a path names inside the tree, or the name of the error."""
    how = struct.pack("QQQ", os.O_PATH | os.O_NOFOLLOW, 0, RESOLVE_IN_ROOT)
    while True:
        fd = libc.syscall(SYS_OPENAT2, root, path.encode(), how, ctypes.c_size_t(len(how)))
        if fd >= 0:
            inode = os.fstat(fd).st_ino
            os.close(fd)
            return inode
        error = ctypes.get_errno()
        if error in (errno.ENOENT, errno.ENOTDIR, errno.ELOOP):
            return errno.errorcode[error]
        if error in (errno.ENOSYS, errno.EPERM):
            with open(os.environ["SKIP_FILE"], "w") as skip:
                skip.write("this kernel has no openat2")
            sys.exit(0)
        assert error == errno.EAGAIN, os.strerror(error)  # Something was renamed meanwhile.


def random_path(rng):
    parts = rng.choices(["a", "b", "c", "..", ".", ""], [5, 5, 5, 2, 1, 1], k=rng.randint(1, 4))
    return "/".join(parts) or "."


def make_tree(rng, top):
    os.mkdir(top)
    folders, files = [""], []
    for _ in range(20):
        path = f"{rng.choice(folders)}/{rng.choice('abc')}"
        if os.path.lexists(top + path):
            continue
        kind = rng.choice(["folder", "folder", "link", "link", "file"])
        if kind == "folder":
            os.mkdir(top + path)
            folders.append(path)
        elif kind == "link":
            target = rng.choice([random_path(rng), rng.choice(folders) + "/"])
            os.symlink(target, top + path)
        else:
            open(top + path, "w").close()
            files.append(path)
    return files


for seed in range(200):
    rng = random.Random(seed)
    top, lists = f"tree{seed}", f"lists{seed}"
    files = make_tree(rng, top)
    root = os.open(top, os.O_PATH)

    # Each path has a package of its own, so a fault shows which path it's about.
    os.mkdir(lists)
    places = {}
    for number in range(25):
        path = "/" + random_path(rng)
        places[f"p{number}"] = place_of(root, path)
        with open(f"{lists}/p{number}.list", "w") as out:
            out.write(path + "\n")
    os.close(root)

    command = [os.environ["PROGRAM"], top, "--installed", lists, "--expand", "--json"]
    run = subprocess.run(command, capture_output=True)
    findings = [json.loads(line) for line in run.stdout.splitlines()]
    assert run.returncode == (1 if findings else 0), (seed, run.stderr)

    faulted = {name for finding in findings for name in finding["packages"]}
    assert faulted == {name for name, place in places.items() if isinstance(place, str)}, seed

    # A file that stands where a listed path needs a folder is altered, and not unowned.
    in_the_way = [finding for finding in findings if "should be a folder" in finding["detail"]]
    blocked = {name for finding in in_the_way for name in finding["packages"]}
    assert blocked == {name for name, place in places.items() if place == "ENOTDIR"}, seed

    unowned = {finding["path"] for finding in findings if finding["kind"] == "unowned"}
    for path in files:
        is_listed = os.lstat(top + path).st_ino in places.values()
        is_in_the_way = any(finding["path"] == path for finding in in_the_way)
        assert (path in unowned) != (is_listed or is_in_the_way), (seed, path)
