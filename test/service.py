#!/usr/bin/env python3
# Tries the built program, $PROGRAM, with real processes, locks and sockets, in an empty folder.
import filecmp, os, socket, stat
from support import new_desk, run, service, start


def send(request):
    connection = socket.socket(socket.AF_UNIX)
    connection.settimeout(30)
    connection.connect("desk/socket")
    connection.sendall(request)
    return connection


# Each of the rivals has a packet, and a spare analyst keeps Ann from being anyone's last reviewer.
def desk_with_packets(companies):
    new_desk(companies)
    run("enroll spare")
    for company in companies:
        run(f"add-packet {company}-1 {company} papers")


def mode(path):
    return stat.S_IMODE(os.stat(path).st_mode)


# The scan is larger than a socket's buffer, and its name isn't UTF-8.
SCAN = os.fsdecode(b"scan-\xff")
os.mkdir("papers")
with open(f"papers/{SCAN}", "wb") as file:
    file.write(os.urandom(4 << 20))

# Of eight terminals that claim eight rivals at once, one wins. Half of them use the socket.
companies = [f"firm{n}" for n in range(8)]
desk_with_packets(companies)
with service():
    assert mode("desk/socket") == 0o666
    claims = [
        start(f"claim {company}-1 --into {company} {'--for ann' if at % 2 else ''}")
        for at, company in enumerate(companies)
    ]
    assert sorted(claim.wait(60) for claim in claims) == [0] + [1] * 7
    [won] = [company for company in companies if os.path.exists(company)]
    assert filecmp.cmp(f"papers/{SCAN}", f"{won}/{SCAN}", shallow=False)
    assert (mode(won), mode(f"{won}/{SCAN}")) == (0o700, 0o600)

# A claim that races a disclosure on a rival is refused, or else is in the disclosure's report.
for attempt in range(10):
    desk_with_packets(["acme", "globex"])
    with service():
        claim = start(f"claim globex-1 --into raced{attempt}")
        is_clash = "Clashes:\n  globex-1" in run("disclose ann acme --ongoing")
        assert claim.wait(60) == (0 if is_clash else 1)
        assert os.path.exists(f"raced{attempt}") == is_clash

desk_with_packets(["acme", "globex"])
with service():
    run("serve", code=3)  # A second service doesn't take over the socket.

    # Neither nonsense nor a silent caller stops it.
    silent = send(b"")
    for nonsense in [b"hello\n", b'{"fetch":"../ledger.json"}\n']:
        assert b"isn't a request" in send(nonsense).recv(100)
    assert send(b"x" * 5000).recv(100) == b""

    # An analyst who stalls her transfer holds nobody up. Then the service is killed in the middle.
    stalled = send(b'{"claim_packet":"acme-1"}\n')
    assert b"acme-1" in stalled.recv(100)
    run("enroll late")
    assert "acme-1" in run("history")

with service() as second:
    assert "barred from globex" in run("claim globex-1 --into rival", code=1)
    run("fetch acme-1 --into again")
    assert filecmp.cmp(f"papers/{SCAN}", f"again/{SCAN}", shallow=False)
    second.terminate()
    assert second.wait(30) == 0

# A desk that's reached through a link is the same desk, and its papers still can't be packed.
os.symlink("desk", "linked")
os.environ["REVIEW_DESK"] = "linked"
with service():
    assert "barred from globex" in run("claim globex-1 --into rival", code=1)
    assert run("--desk desk fetch acme-1 --into through-link") == "acme-1\n"
assert "overlaps the desk" in run("add-packet leak acme desk/private/papers", code=3)
assert "overlaps the desk" in run("--desk desk add-packet leak acme linked/private", code=3)

# The service fails while its way is open. An analyst's own way to the socket isn't checked.
os.mkdir("team")
os.chmod("team", 0o777)
os.symlink("../desk", "team/desk")
with service() as process:
    history = run("--desk team/desk history")
    safe_mode = mode(".")
    os.chmod(".", 0o775)
    assert "its log says why" in run("fetch acme-1 --into swapped", code=3)
    assert f"{os.getcwd()} has mode 775" in process.stderr.readline()
    assert not os.path.exists("swapped")
    os.chmod(".", safe_mode)
    assert run("history") == history
