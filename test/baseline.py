#!/usr/bin/env python3
# Saves baselines through real links and to odd files, and checks that the tree is never written.
import os, subprocess


def run(*arguments):
    command = [os.environ["PROGRAM"], "tree", "--installed", "p.list", *arguments]
    return subprocess.run(command, capture_output=True, text=True, timeout=60)


def expect_refusal(option, file, reason=""):
    result = run(option, file)
    assert (result.returncode, result.stdout) == (2, ""), result
    [line] = result.stderr.splitlines()
    assert line.startswith(f"leftovers: {file}") and line.endswith(reason), result


def state_of_tree():
    folders = [(top, names + files) for top, names, files in os.walk("tree")]
    paths = ["tree"] + [f"{top}/{name}" for top, names in folders for name in names]
    return {path: (os.lstat(path).st_ino, os.lstat(path).st_mtime_ns) for path in paths}


here = os.getcwd()
os.makedirs("tree/var")
os.mkdir("out")
for path in ["p.list", "tree/file", "out/file", b"tree/\xff"]:
    open(path, "w").close()
os.link("tree/file", "hard")
os.mkfifo("pipe")
links = {
    "to-var": "tree/var",
    "to-file": f"{here}/tree/file",
    "to-new": "tree/var/new",
    "out/to-link": "../to-new",
    "tree/to-out": f"{here}/out/file",
    "tree/to-out-new": "../out/new",
    "to-out": "out/linked",
    "to-nowhere": "tree/none/../new",
    "loop": "loop",
}
for path, target in links.items():
    os.symlink(target, path)
before = state_of_tree()

for file in [
    "tree", "tree/new", "./tree//file", f"{here}/tree/new", "out/../tree/new", "to-var/new",
    "to-var/../new", "to-file", "to-new", "out/to-link", "tree/to-out", "to-var/../to-out-new",
]:
    expect_refusal("--save", file, "a baseline can't be saved inside the tree")
for file in [
    "none/new", "none/../tree/new", "out/file/new", "out/file/", "out/new/", "out", ".", "pipe",
    "/dev/full", "/dev/stdout", "loop", "to-nowhere",
]:
    expect_refusal("--save", file)
assert os.listdir("out").count("new") == os.path.getsize("out/file") == 0

# A hard link is replaced, and the tree keeps the old file.
for file in ["tree.snap", "tree/../beside", "to-out", "hard"]:
    assert run("--save", file).returncode == 0, file
    assert run("--since", file).returncode == 0, file
assert os.path.islink("to-out")

# An endless file is refused by its first bytes.
expect_refusal("--since", "/dev/zero", "it isn't a baseline")
assert state_of_tree() == before
