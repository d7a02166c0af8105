# What large.py and deep.py share. Their reports are too long to spell out, so they check summaries.
import hashlib, os, subprocess

MD5_OF_NOTHING = hashlib.md5(b"").hexdigest()


def write(path, lines=()):
    with open(path, "w") as out:
        out.writelines(f"{line}\n" for line in lines)


def expect_summary(arguments, entries, findings, code=1, warning=""):
    run = subprocess.run([os.environ["PROGRAM"], *arguments.split()], capture_output=True, text=True)
    summary = f"surveyed {entries:,} {'entry' if entries == 1 else 'entries'}: {findings}\n"
    assert (run.returncode, run.stderr) == (code, warning + summary), (arguments, run.stderr)


def expect_clean(arguments, entries):
    expect_summary(arguments, entries, "nothing to report", code=0)


def run_each(*checks):
    """Gives each check an empty folder, so that none depends on another."""
    start = os.getcwd()
    for check in checks:
        os.mkdir(check.__name__)
        os.chdir(check.__name__)
        try:
            check()
        finally:
            os.chdir(start)
            subprocess.run(["rm", "-r", check.__name__], check=True)  # Python's can't go so deep.
