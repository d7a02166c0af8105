#!/usr/bin/env python3
# Surveys a tree the size of a desktop system, and one that's deeper than any path can name.
# An argument sets the number of packages, which have 100 files each.
import hashlib, os, subprocess, sys

count = int(sys.argv[1]) if len(sys.argv) > 1 else 1500
md5 = hashlib.md5(b"").hexdigest()


def expect_summary(arguments, summary, code=1):
    run = subprocess.run([os.environ["PROGRAM"], *arguments], capture_output=True, text=True)
    assert (run.returncode, run.stderr) == (code, summary + "\n"), run.stderr


os.mkdir("lists")
for number in range(count):
    folder = f"lib/p{number}"
    os.makedirs(f"wide/usr/{folder}/cache")
    listed = [f"{folder}/{index}" for index in range(100)]
    for path in listed[1:] + [f"{folder}/cache/{index}" for index in range(10)]:
        open(f"wide/usr/{path}", "w").close()
    with open(f"lists/p{number}.list", "w") as out:
        out.writelines(f"/{path}\n" for path in listed)
    with open(f"lists/p{number}.md5sums", "w") as out:
        out.writelines(f"{md5}  {path}\n" for path in listed)
os.symlink("/usr/lib", "wide/lib")
expect_summary(
    ["wide", "--installed", "lists"],
    f"surveyed {count * 111 + 4:,} entries: {count:,} missing, {count:,} unowned",
)
expect_summary(
    ["wide", "--installed", "lists", "--ignore", "cache/*"],
    f"surveyed {count * 111 + 4:,} entries: {count:,} missing, {count:,} ignored",
)
one = ["wide", "--installed", "lists", "--package", "p1"]
expect_summary(
    one,
    f"surveyed {count * 111 + 4:,} entries: 1 missing, 1 unowned, {count * 2 - 2:,} left out",
)
expect_summary(
    [*one, "--expand"],
    f"surveyed {count * 111 + 4:,} entries: 1 missing, 11 unowned, {count * 12 - 12:,} left out",
)

# Each package then has a file rewritten, one removed and one added.
entries = f"surveyed {count * 111 + 4:,} entries"
expect_summary(["wide", "--installed", "lists", "--save", "wide.snap"], f"{entries}: nothing to report", 0)
since = ["wide", "--installed", "lists", "--since", "wide.snap"]
expect_summary(since, f"{entries}: nothing to report", 0)
for number in range(count):
    cache = f"wide/usr/lib/p{number}/cache"
    os.rename(f"{cache}/0", f"{cache}/new")
    with open(f"{cache}/1", "w") as out:
        out.write("changed")
expect_summary(since, f"{entries}: {count:,} changed, {count:,} removed, {count:,} unowned")

# The same lists are now dpkg's, and its status file has been emptied.
os.makedirs("wide/var/lib/dpkg")
os.rename("lists", "wide/var/lib/dpkg/info")
open("wide/var/lib/dpkg/status", "w").close()
expect_summary(
    ["wide"],
    f"leftovers: dpkg has {count:,} lists that its status file doesn't account for, starting with "
    "p0.list; each counts as a former package's\n"
    f"surveyed {count * 113 + 9:,} entries: 2 leftover",
)

# The packages are installed again, and each then loses a file that it keeps a checksum for.
with open("wide/var/lib/dpkg/status", "w") as out:
    out.writelines(f"Package: p{number}\nStatus: install ok installed\n\n" for number in range(count))
expect_summary(["wide", "--save", "wide.snap"], f"surveyed {count * 113 + 9:,} entries: nothing to report", 0)
for number in range(count):
    os.remove(f"wide/usr/lib/p{number}/1")
    with open(f"wide/var/lib/dpkg/info/p{number}.list", "w") as out:
        out.writelines(f"/lib/p{number}/{index}\n" for index in range(100) if index != 1)
expect_summary(
    ["wide", "--since", "wide.snap", "--package", "p1"],
    f"surveyed {count * 112 + 9:,} entries: {count:,} removed",
)

depth = 3000
os.mkdir("deep")
os.mkdir("deep-lists")
with open("deep-lists/p.list", "w"), open("deep-lists/p.md5sums", "w") as out:
    out.write(f"{md5}  {'dd/' * depth}file\n")
os.chdir("deep")
for _ in range(depth):
    os.mkdir("dd")
    os.chdir("dd")
with open("file", "w") as out:
    out.write("changed")
for _ in range(depth + 1):
    os.chdir("..")
try:
    expect_summary(["deep", "--installed", "deep-lists"], "surveyed 3,002 entries: 1 altered")
    expect_summary(
        ["deep", "--installed", "deep-lists/p.list", "--expand"],
        "surveyed 3,002 entries: 3,001 unowned",
    )
    expect_summary(
        ["deep", "--installed", "deep-lists/p.list", "--expand", "--ignore", "file"],
        "surveyed 3,002 entries: 3,001 ignored",
        code=0,
    )

    # The folders were made just after p's list was, and long after q's.
    open("q.list", "w").close()
    os.utime("q.list", (0, 0))
    both = ["deep", "--installed", "deep-lists/p.list", "--former", "q.list", "--expand"]
    expect_summary([*both, "--package", "p"], "surveyed 3,002 entries: 3,001 unowned")
    expect_summary([*both, "--package", "q"], "surveyed 3,002 entries: 3,001 left out", 0)
    expect_summary([*both[:-1], "--package", "q"], "surveyed 3,002 entries: 1 left out", 0)

    deep = ["deep", "--installed", "deep-lists/p.list"]
    expect_summary([*deep, "--save", "deep.snap"], "surveyed 3,002 entries: nothing to report", 0)
    expect_summary([*deep, "--since", "deep.snap"], "surveyed 3,002 entries: nothing to report", 0)
    subprocess.run(["rm", "-r", "deep/dd"], check=True)
    expect_summary([*deep, "--since", "deep.snap"], "surveyed 1 entry: 1 removed")
finally:
    subprocess.run(["rm", "-r", "deep"], check=True)
