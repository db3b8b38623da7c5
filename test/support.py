# What the Python scripts share. They run the built program, $PROGRAM, on the desk in ./desk.
import contextlib, os, shutil, subprocess

PROGRAM = os.environ["PROGRAM"]
LEDGER = "desk/private/ledger.json"
os.environ["REVIEW_DESK"] = "desk"


def start(command):
    return subprocess.Popen(
        [PROGRAM, *command.split()], stdout=subprocess.PIPE, stderr=subprocess.PIPE, text=True
    )


# Waits for the process to exit with this code, and returns all that it printed.
def finish(process, code):
    out, err = process.communicate(timeout=60)
    assert process.returncode == code, (process.args, process.returncode, err)
    return out + err


def run(command, code=0):
    return finish(start(command), code)


@contextlib.contextmanager
def service():
    process = start("serve")
    try:
        assert "serving analysts" in process.stderr.readline()
        yield process
    finally:
        process.kill()
        process.wait()


# Starts afresh, with companies that are all rivals. Ann has the account that the script runs under.
def new_desk(companies):
    shutil.rmtree("desk", ignore_errors=True)
    run("init --period 90d")
    run(f"enroll ann --uid {os.geteuid()}")
    for at, company in enumerate(companies):
        run(f"add-company {company}")
        for other in companies[:at]:
            run(f"rivals {company} {other}")
