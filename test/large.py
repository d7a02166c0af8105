#!/usr/bin/env python3
# Surveys a tree the size of a desktop system. An argument sets the number of packages.
import os, sys
from summaries import MD5_OF_NOTHING, expect_clean, expect_summary, run_each, write

PACKAGES = int(sys.argv[1]) if len(sys.argv) > 1 else 1500
NAMES = [f"p{number}" for number in range(PACKAGES)]
OTHERS = PACKAGES - 1  # those that --package doesn't name
LISTED = 100  # the files in each package's list
CACHED = 10  # the files in each package's cache, which no list has
INFO = "tree/var/lib/dpkg/info"


def paths_of(name):
    return [f"lib/{name}/{index}" for index in range(LISTED)]


def make_tree(lists):
    """Each package lists its files by way of the link /lib, and the first of them is missing."""
    os.makedirs(lists)
    for name in NAMES:
        os.makedirs(f"tree/usr/lib/{name}/cache")
        for path in paths_of(name)[1:] + [f"lib/{name}/cache/{index}" for index in range(CACHED)]:
            write(f"tree/usr/{path}")
        write(f"{lists}/{name}.list", [f"/{path}" for path in paths_of(name)])
        write(f"{lists}/{name}.md5sums", [f"{MD5_OF_NOTHING}  {path}" for path in paths_of(name)])
    os.symlink("/usr/lib", "tree/lib")


def count_entries():
    """Counts the root too, as a survey does."""
    return 1 + sum(len(folders) + len(files) for _, folders, files in os.walk("tree"))


def plain_survey():
    make_tree("lists")
    survey, entries = "tree --installed lists", count_entries()
    expect_summary(survey, entries, f"{PACKAGES:,} missing, {PACKAGES:,} unowned")
    expect_summary(f"{survey} --ignore cache/*", entries, f"{PACKAGES:,} missing, {PACKAGES:,} ignored")

    # Each package has its missing file and its cache, which expands into a folder and its files.
    for option, strays in [("", 1), ("--expand", 1 + CACHED)]:
        findings = f"1 missing, {strays} unowned, {OTHERS * (1 + strays):,} left out"
        expect_summary(f"{survey} --package p1 {option}", entries, findings)


def each_cache_changes():
    make_tree("lists")
    survey, entries = "tree --installed lists", count_entries()
    expect_clean(f"{survey} --save start.snap", entries)
    expect_clean(f"{survey} --since start.snap", entries)

    for name in NAMES:
        os.rename(f"tree/usr/lib/{name}/cache/0", f"tree/usr/lib/{name}/cache/new")
        write(f"tree/usr/lib/{name}/cache/1", ["changed"])
    findings = f"{PACKAGES:,} changed, {PACKAGES:,} removed, {PACKAGES:,} unowned"
    expect_summary(f"{survey} --since start.snap", entries, findings)


def dpkg_has_no_records():
    make_tree(INFO)
    write("tree/var/lib/dpkg/status")
    warning = (
        f"leftovers: dpkg has {PACKAGES:,} lists that its status file doesn't account for, "
        "starting with p0.list; each counts as a former package's\n"
    )
    expect_summary("tree", count_entries(), "2 leftover", warning=warning)  # They're /lib and /usr.


def each_package_loses_a_file():
    make_tree(INFO)
    records = [f"Package: {name}\nStatus: install ok installed\n" for name in NAMES]
    write("tree/var/lib/dpkg/status", records)
    expect_clean("tree --save start.snap", count_entries())

    # The file leaves the list, but keeps its checksum.
    for name in NAMES:
        lost = paths_of(name)[1]
        os.remove(f"tree/usr/{lost}")
        write(f"{INFO}/{name}.list", [f"/{path}" for path in paths_of(name) if path != lost])
    expect_summary("tree --since start.snap --package p1", count_entries(), f"{PACKAGES:,} removed")


run_each(plain_survey, each_cache_changes, dpkg_has_no_records, each_package_loses_a_file)
