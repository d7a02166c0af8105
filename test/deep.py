#!/usr/bin/env python3
# Surveys a tree that's deeper than any path can name.
import os, subprocess
from summaries import MD5_OF_NOTHING, expect_clean, expect_summary, run_each, write

DEPTH = 3000
BELOW_ROOT = DEPTH + 1  # the folders, and the file at the bottom
ENTRIES = BELOW_ROOT + 1
SURVEY = "tree --installed lists/p.list"  # This leaves out the checksum, so p owns nothing.


def make_tree():
    """p's list is empty, and its one checksum doesn't match the file at the bottom."""
    os.mkdir("lists")
    write("lists/p.list")
    write("lists/p.md5sums", [f"{MD5_OF_NOTHING}  {'dd/' * DEPTH}file"])

    start = os.getcwd()
    for folder in ["tree"] + ["dd"] * DEPTH:
        os.mkdir(folder)
        os.chdir(folder)
    write("file", ["changed"])
    os.chdir(start)


def plain_survey():
    make_tree()
    expect_summary("tree --installed lists", ENTRIES, "1 altered")
    expect_summary(f"{SURVEY} --expand", ENTRIES, f"{BELOW_ROOT:,} unowned")
    expect_summary(f"{SURVEY} --expand --ignore file", ENTRIES, f"{BELOW_ROOT:,} ignored", code=0)


def one_package():
    # The folders are made just after p's list, and long after q's.
    make_tree()
    write("q.list")
    os.utime("q.list", (0, 0))
    both = f"{SURVEY} --former q.list"
    expect_summary(f"{both} --expand --package p", ENTRIES, f"{BELOW_ROOT:,} unowned")
    expect_summary(f"{both} --expand --package q", ENTRIES, f"{BELOW_ROOT:,} left out", code=0)
    expect_summary(f"{both} --package q", ENTRIES, "1 left out", code=0)


def all_is_removed():
    make_tree()
    expect_clean(f"{SURVEY} --save start.snap", ENTRIES)
    expect_clean(f"{SURVEY} --since start.snap", ENTRIES)
    subprocess.run(["rm", "-r", "tree/dd"], check=True)
    expect_summary(f"{SURVEY} --since start.snap", 1, "1 removed")


run_each(plain_survey, one_package, all_is_removed)
