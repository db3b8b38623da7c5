#!/usr/bin/env python3
# Changes what the built program, $PROGRAM, is working on while it runs, in an empty folder.
import glob, os, shutil, signal, subprocess

PROGRAM = os.environ["PROGRAM"]
SCAN_BYTES = 256 << 20
os.environ["REVIEW_DESK"] = "desk"


def start(command):
    return subprocess.Popen(
        [PROGRAM, *command.split()], stdout=subprocess.PIPE, stderr=subprocess.PIPE, text=True
    )


def finish(process, code):
    out, err = process.communicate(timeout=60)
    assert process.returncode == code, (process.args, process.returncode, err)
    return out + err


def run(command, code=0):
    return finish(start(command), code)


def shell(command):
    subprocess.run(command, shell=True, check=True)


def new_desk():
    for command in ["init --period 90d", "add-company acme", f"enroll ann --uid {os.geteuid()}"]:
        run(command)


def bytes_copied():
    try:
        return sum(os.path.getsize(path) for path in glob.glob("desk/private/papers/.*"))
    except FileNotFoundError:
        return 0


# Starts afresh, and returns an `add-packet` that's stopped in the middle of in/a-scan.
def stopped_copy():
    for _ in range(20):
        for folder in ["desk", "in"]:
            shutil.rmtree(folder, ignore_errors=True)
        new_desk()
        shell(f"mkdir -p in/notes; truncate -s {SCAN_BYTES} in/a-scan")
        shell("echo x > in/notes/prices; echo x > in/terms")
        process = start("add-packet acme-1 acme in")
        while process.poll() is None and bytes_copied() == 0:
            pass
        process.send_signal(signal.SIGSTOP)
        if process.returncode is None:
            os.waitid(os.P_PID, process.pid, os.WSTOPPED | os.WEXITED | os.WNOWAIT)
        if 0 < bytes_copied() < SCAN_BYTES // 2:
            return process
        process.kill()
        process.wait()
    raise AssertionError("the copy was always too quick to stop")


# Returns what `add-packet` prints as it fails, once `meddle` has run during its copy.
def failed_copy(meddle):
    process = stopped_copy()
    try:
        meddle()
    finally:
        process.send_signal(signal.SIGCONT)
    return finish(process, code=3)


# A packet whose folder changes isn't queued, and its name stays free.
for change in [
    "mv in/notes in/annex; mv in/terms in/terms-final",
    "echo more >> in/a-scan",
    "truncate -s 1 in/a-scan",
    "mv in/terms in/draft; mv in/draft in/terms",
    "mv in moved; cp -R --sparse=always moved in",
]:
    assert "the folder in changed" in failed_copy(lambda: shell(change)), change
    assert "Packets: none" in run("status") and os.listdir("desk/private/papers") == []
    os.remove("in/a-scan")
    run("add-packet acme-1 acme in")


def files_in(folder):
    paths = glob.glob(f"{folder}/**", recursive=True) + glob.glob(f"{folder}/**/.*", recursive=True)
    return {path: (os.stat(path).st_ino, os.stat(path).st_mtime_ns) for path in paths}


# Moves the desk to `old` and makes a new one, whose files it notes in `untouched`.
def replace_desk():
    global untouched
    shutil.rmtree("old", ignore_errors=True)
    os.rename("desk", "old")
    new_desk()
    shell("mkdir -p small; echo x > small/terms")
    run("add-packet new-1 acme small")
    untouched = files_in("desk")


# A packet isn't queued in a desk that took the place of the one that has its papers.
assert "moved or replaced" in failed_copy(replace_desk)
assert files_in("desk") == untouched and "Packets: none" in run("--desk old status")

# Nor does the service answer from such a desk. It carries on once its own is back.
service = start("serve")
try:
    assert "serving analysts" in service.stderr.readline()
    shutil.copy("desk/private/ledger.json", "backup")
    run("claim --into first")
    replace_desk()
    for command in ["history", "claim --into second"]:
        assert "its log says why" in run(f"--desk old {command}", code=3)
        assert "moved or replaced" in service.stderr.readline()
    assert files_in("desk") == untouched

    shell("mv desk new; mv old desk")
    assert "new-1" in run("history")
    os.rename("backup", "desk/private/ledger.json")
    assert run("history") == "Claims by ann: none\n"
finally:
    service.kill()
    service.wait()
