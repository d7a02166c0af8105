#!/usr/bin/env python3
# Reads folders of lists that are full of random links. Linux says whether a path leaves its folder,
# by openat2 with RESOLVE_BENEATH. Whatever it says, the survey has to answer in one line of its own.
import ctypes, errno, os, random, struct, subprocess, sys

libc = ctypes.CDLL(None, use_errno=True)
SYS_OPENAT2, RESOLVE_BENEATH = 437, 0x08

MESSAGES = {
    errno.EXDEV: "it's a link that leaves the folder",
    errno.ENOENT: "no such file or folder",
    errno.ENOTDIR: "it isn't a folder",
    errno.ELOOP: "the path or the operation is invalid",
}


def refusal_of(folder, name):
    """Returns why the name can't be read from inside the folder, or None if it can."""
    how = struct.pack("QQQ", os.O_PATH, 0, RESOLVE_BENEATH)
    top = os.open(folder, os.O_PATH)
    while True:
        fd = libc.syscall(SYS_OPENAT2, top, name.encode(), how, ctypes.c_size_t(len(how)))
        error = ctypes.get_errno()
        if fd >= 0 or error != errno.EAGAIN:  # Something was renamed meanwhile.
            break
    os.close(top)
    if fd >= 0:
        os.close(fd)
        return "it's a folder" if os.path.isdir(f"{folder}/{name}") else None
    if error in (errno.ENOSYS, errno.EPERM):
        with open(os.environ["SKIP_FILE"], "w") as skip:
            skip.write("this kernel has no openat2")
        sys.exit(0)
    return MESSAGES[error]


def random_path(rng):
    parts = rng.choices(["sub", "a", "b", "..", ".", "none"], [4, 2, 2, 3, 1, 1], k=rng.randint(0, 2))
    return "/".join(parts + rng.choices(["file", "a", "b", "sub", "file/"], [8, 2, 2, 1, 1]))


os.mkdir("tree")
seen = set()
for seed in range(600):
    rng = random.Random(seed)
    here, name = os.path.realpath(str(seed)), rng.choice(["p.list", "p.md5sums"])

    # Linux refuses every absolute link, so it's asked about a twin, where those that begin with the
    # folder's path are relative.
    for folder in ("lists", "twin", "lists2", "old/lists"):
        os.makedirs(f"{here}/{folder}/sub")
        for file in {"file", "sub/file", "p.list"} - {name}:
            open(f"{here}/{folder}/{file}", "w").close()
    os.symlink("lists", f"{here}/alias")
    os.symlink("../lists", f"{here}/old/alias")
    start, given = rng.choice([
        (".", "lists"), (".", "./lists/"), (".", f"{here}/lists"), ("lists", "."),
        ("old", "../lists"), (".", "alias"), (".", f"{here}/alias"), (".", "old/alias/"),
    ])

    for link in (name, "a", "b", "sub/a", "sub/b"):
        target = in_twin = random_path(rng)
        sort = rng.choice(["relative"] * 3 + ["inside", "outside"])
        if sort == "inside":
            spelling = rng.choice([f"{here}/lists", os.path.normpath(os.path.join(here, start, given))])
            target, in_twin = f"{spelling}/{target}", "../" * link.count("/") + target
        elif sort == "outside":
            target = in_twin = f"{here}/{rng.choice(['lists2', 'old/lists', 'none'])}/{target}"
        os.symlink(target, f"{here}/lists/{link}")
        os.symlink(in_twin, f"{here}/twin/{link}")

    refusal = refusal_of(f"{here}/twin", name)
    seen.add(refusal)
    command = [os.environ["PROGRAM"], os.path.abspath("tree"), "--installed", given]
    run = subprocess.run(command, capture_output=True, text=True, cwd=f"{here}/{start}")
    if refusal is None:
        expected = (0, "", "surveyed 1 entry: nothing to report\n")
    else:
        expected = (2, "", f"leftovers: {given}/{name}: {refusal}\n")
    assert (run.returncode, run.stdout, run.stderr) == expected, (seed, refusal, run)

assert seen == {None, "it's a folder", *MESSAGES.values()}, seen
