#!/usr/bin/env python3
# Changes what the built program, $PROGRAM, is working on while it runs, in an empty folder.
import contextlib, glob, os, shutil, signal, subprocess
from support import LEDGER, finish, new_desk, run, service, start

SCAN_BYTES = 256 << 20


def shell(command):
    subprocess.run(command, shell=True, check=True)


def bytes_copied():
    try:
        return sum(os.path.getsize(path) for path in glob.glob("desk/private/papers/.*"))
    except FileNotFoundError:
        return 0


# Starts afresh, and returns an `add-packet` that's stopped in the middle of in/a-scan.
def stopped_copy():
    for _ in range(20):
        shutil.rmtree("in", ignore_errors=True)
        new_desk(["acme"])
        shell(f"mkdir -p in/notes; truncate -s {SCAN_BYTES} in/a-scan")
        shell("echo x > in/notes/prices; echo x > in/terms")
        process = start("add-packet acme-1 acme in")
        while process.poll() is None and bytes_copied() == 0:
            pass
        process.send_signal(signal.SIGSTOP)
        if process.returncode is None:
            os.waitid(os.P_PID, process.pid, os.WSTOPPED | os.WEXITED | os.WNOWAIT)
        if 0 < bytes_copied() < SCAN_BYTES // 2:
            return process
        process.kill()
        process.wait()
    raise AssertionError("the copy was always too quick to stop")


# Runs the block during the copy. Then `add-packet` has to fail, and to print these words.
@contextlib.contextmanager
def failing_copy(words):
    process = stopped_copy()
    try:
        yield
    finally:
        process.send_signal(signal.SIGCONT)
    printed = finish(process, code=3)
    assert words in printed, printed


# A packet whose folder changes isn't queued, and its name stays free.
for change in [
    "mv in/notes in/annex; mv in/terms in/terms-final",
    "echo more >> in/a-scan",
    "truncate -s 1 in/a-scan",
    "mv in/terms in/draft; mv in/draft in/terms",
    "mv in moved; cp -R --sparse=always moved in",
]:
    print(change)
    with failing_copy("the folder in changed"):
        shell(change)
    assert "Packets: none" in run("status") and os.listdir("desk/private/papers") == []
    os.remove("in/a-scan")
    run("add-packet acme-1 acme in")


def files_in(folder):
    paths = glob.glob(f"{folder}/**", recursive=True) + glob.glob(f"{folder}/**/.*", recursive=True)
    return {path: (os.stat(path).st_ino, os.stat(path).st_mtime_ns) for path in paths}


# Moves the desk to `old` and makes a new one, whose files it returns.
def replace_desk():
    shutil.rmtree("old", ignore_errors=True)
    os.rename("desk", "old")
    new_desk(["acme"])
    shell("mkdir -p small; echo x > small/terms")
    run("add-packet new-1 acme small")
    return files_in("desk")


# A packet isn't queued in a desk that took the place of the one that has its papers.
with failing_copy("moved or replaced"):
    untouched = replace_desk()
assert files_in("desk") == untouched and "Packets: none" in run("--desk old status")

# Nor does the service answer from such a desk. It carries on once its own is back.
with service() as process:
    shutil.copy(LEDGER, "backup")
    run("claim --into first")
    untouched = replace_desk()
    for command in ["history", "claim --into second"]:
        assert "its log says why" in run(f"--desk old {command}", code=3)
        assert "moved or replaced" in process.stderr.readline()
    assert files_in("desk") == untouched

    shell("mv desk new; mv old desk")
    assert "new-1" in run("history")
    os.rename("backup", LEDGER)
    assert run("history") == "Claims by ann: none\n"
