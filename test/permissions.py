#!/usr/bin/env python3
# Surveys folders and files that the real kernel refuses to read.
import contextlib, ctypes, hashlib, os, subprocess, sys

PR_CAPBSET_DROP, CAP_DAC_OVERRIDE, CAP_DAC_READ_SEARCH = 24, 1, 2


def write(path, text=""):
    os.makedirs(os.path.dirname(path), exist_ok=True)
    with open(path, "w") as out:
        out.write(text)
    if path.endswith(".list"):
        os.utime(path, (0, 0))  # Nothing is then blamed on the package by its time.


@contextlib.contextmanager
def mode(path, bits):
    before = os.stat(path).st_mode
    os.chmod(path, bits)
    try:
        yield
    finally:
        os.chmod(path, before)


def expect(arguments, code, *lines, error=None):
    command = [os.environ["PROGRAM"], *arguments.split()]
    run = subprocess.run(command, capture_output=True, text=True)
    assert (run.returncode, run.stdout.splitlines()) == (code, list(lines)), run
    assert error is None or run.stderr.splitlines()[0] == f"leftovers: {error}", run
    assert code != 2 or len(run.stderr.splitlines()) == 1, run


# Root only gets past a mode by these two capabilities, so the programs that this script starts do
# without them. They stay the same user, and any other user has none to drop.
for capability in (CAP_DAC_OVERRIDE, CAP_DAC_READ_SEARCH):
    ctypes.CDLL(None).prctl(PR_CAPBSET_DROP, ctypes.c_ulong(capability), 0, 0, 0)

write("./probe")
with mode("probe", 0o000):
    if subprocess.run(["cat", "probe"], capture_output=True).returncode == 0:
        with open(os.environ["SKIP_FILE"], "w") as skip:
            skip.write("modes don't keep this user out")
        sys.exit(0)

for path in ["key/a", "key/sub/b", "opt/stray/c", "opt/stray/deep/d", "plain"]:
    write(f"tree/{path}", "abc")
write("lists/p.list", "/key/a\n/key/sub/b\n/opt\n/plain\n")
write("lists/p.md5sums", f"{hashlib.md5(b'abc').hexdigest()}  key/a\n")
survey = "tree --installed lists"
quiet = f"{survey} --ignore /opt"
expect(survey, 1, "unowned   /opt/stray/  (holds 3 entries, 6 bytes)")
expect(quiet, 0)

# A folder that can't be listed hides its files, even if they could be opened by name.
for bits in (0o000, 0o111):
    with mode("tree/key", bits):
        for arguments in (quiet, f"{quiet} --ignore /key"):
            expect(
                arguments, 3,
                "unchecked /key/  (2 paths listed by p)",
                "unread    /key/  (access is denied)",
            )

    # The branch around it doesn't collapse.
    with mode("tree/opt/stray/deep", bits):
        expect(
            survey, 3,
            "unowned   /opt/stray/  (only the folder itself)",
            "unowned   /opt/stray/c",
            "unowned   /opt/stray/deep/  (only the folder itself)",
            "unread    /opt/stray/deep/  (access is denied)",
        )

# A folder that can only be listed gives its names, and nothing else.
with mode("tree/key", 0o444):
    expect(
        quiet, 3,
        "unchecked /key/sub  (p lists /key/sub/b)",
        "unread    /key/a  (access is denied)",
        "unread    /key/sub  (access is denied)",
    )

# A file is only opened if it has a checksum.
for bits in (0o000, 0o111):
    with mode("tree/key/a", bits), mode("tree/plain", bits):
        expect(quiet, 3, "unread    /key/a  (access is denied)")
        expect(f"{quiet} --no-checksums", 0)
with mode("tree/key/a", 0o444):
    expect(quiet, 0)

# Without its tree or a list, there's no survey.
for bits in (0o000, 0o111):
    for path in ("tree", "lists", "lists/p.list", "lists/p.md5sums"):
        with mode(path, bits):
            expect(survey, 2, error=f"{path}: access is denied")
with mode("lists", 0o444):
    expect(survey, 2, error="lists/p.list: access is denied")
with mode("tree", 0o444):
    expect(survey, 2, error="tree: access is denied")

# The same goes for each part of dpkg's database, but not for its log.
home = "debian/var/lib/dpkg"
write(f"{home}/status", "Package: p\nStatus: install ok installed\n")
write(f"{home}/info/p.list", "/var/log/dpkg.log\n")
files = ["diversions", "info/p.md5sums", "updates/0000"]
for path in files + ["../../log/dpkg.log"]:
    write(f"{home}/{path}")
expect("debian", 0)
for path in files + ["status", "info/p.list"]:
    with mode(f"{home}/{path}", 0o000):
        expect("debian", 2, error=f"{home}/{path}: access is denied")
for bits in (0o000, 0o111, 0o444):
    for folder in ("..", ".", "info", "updates"):
        with mode(f"{home}/{folder}", bits):
            expect("debian", 2)
with mode("debian/var/log/dpkg.log", 0o000):
    expect("debian", 0, error="dpkg's log couldn't be read, so only the lists' times are used")

# A baseline reads every file, and what either run couldn't read never passes as unchanged.
with mode("tree/plain", 0o000), mode("tree/opt/stray/deep", 0o111):
    expect(
        f"{survey} --save partial", 3,
        "unread    /opt/stray/deep/  (access is denied)",
        "unread    /plain  (access is denied)",
    )
expect(
    f"{quiet} --since partial --ignore /plain", 3,
    "unread    /opt/stray/deep/  (access is denied, when the baseline was saved)",
    "unread    /plain  (access is denied, when the baseline was saved)",
)

# A baseline that can't be replaced is kept.
write("locked/kept", "old")
for bits in (0o000, 0o555):
    with mode("locked", bits):
        for file in ("locked/new", "locked/kept"):
            expect(f"{survey} --save {file}", 2, error=f"{file}: access is denied")
with mode("locked/kept", 0o444):
    expect(f"{survey} --save locked/kept", 2, error="locked/kept: access is denied")
assert open("locked/kept").read() == "old"
with mode("partial", 0o000):
    expect(f"{survey} --since partial", 2, error="partial: access is denied")
