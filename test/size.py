#!/usr/bin/env python3
# Runs each command of the built program, $PROGRAM, on a desk with years of work in it.
import datetime, filecmp, json, os, time
import support

COMPANIES, ANALYSTS, CLAIMS, WAITING, SECTOR = 2_000, 500, 100_000, 5_000, 20
DISCLOSURES = 100_000


def run(command):
    began = time.monotonic()
    printed = support.run(command)
    print(f"{time.monotonic() - began:5.2f} s  {command}")
    return printed


def load_ledger():
    with open(support.LEDGER) as file:
        return json.load(file)


def save_ledger(ledger):
    with open(support.LEDGER, "w") as file:
        json.dump(ledger, file)


def rivals_of(company):
    first = company - company % SECTOR
    return [f"c{other}" for other in range(first, first + SECTOR) if other != company]


# Every claim still binds. Each analyst has kept to four companies, in four sectors.
today = datetime.datetime.now(datetime.timezone.utc).strftime("%Y-%m-%dT00:00:00Z")
ledger = {
    "period": 90 * 86_400,
    "rivals": {f"c{n}": rivals_of(n) for n in range(COMPANIES)},
    "analysts": {f"a{n}": {"is_retired": False} for n in range(ANALYSTS)},
    "packets": {
        f"p{n}": {"company": f"c{n % COMPANIES}", "stage": "finished" if n < CLAIMS else "waiting"}
        for n in range(CLAIMS + WAITING)
    },
    "history": [
        {
            "analyst": f"a{n % ANALYSTS}",
            "packet": f"p{n}",
            "company": f"c{n % COMPANIES}",
            "opened": today,
            "closed": today,
        }
        for n in range(CLAIMS)
    ],
}

run("init --period 90d")
save_ledger(ledger)

deep = "papers" + "/d" * 200
os.makedirs(deep)
for n in range(2_000):
    with open(f"papers/{n}", "w") as file:
        file.write(f"page {n}")
with open(f"{deep}/scan", "wb") as file:
    file.write(os.urandom(1 << 20) * 100)

run("add-company newcomer")
run("add-packet large newcomer papers")
run("enroll fresh")

# Only the new packet has papers, and it's the only one that costs no rival a reviewer.
assert run("claim --for fresh --into first") == "large\n"
assert len(os.listdir("first")) == 2_001
assert filecmp.cmp(f"{deep}/scan", deep.replace("papers", "first") + "/scan", shallow=False)
run("return large --for fresh")
assert run("rivals c0 c500").count("CONFLICT") == 100
run("rivals newcomer c1")
run("claim large --for fresh --into second")
run("finish large --for fresh")
run("retire fresh")
run(f"refile p{CLAIMS} newcomer")
run(f"withdraw p{CLAIMS}")
assert len(run("history --for a0").splitlines()) == 201
assert len(run("status").splitlines()) > CLAIMS + WAITING

# Then each analyst turns out to have seen a rival of one of her companies, on 200 days long ago.
ledger = load_ledger()
for n in range(DISCLOSURES):
    day = datetime.date(2000, 1, 1) + datetime.timedelta(n // ANALYSTS)
    ledger["history"].append({
        "analyst": f"a{n % ANALYSTS}",
        "company": rivals_of(n % ANALYSTS)[0],
        "opened": f"{day}T00:00:00Z",
        "closed": f"{day + datetime.timedelta(1)}T00:00:00Z",
        "last_seen": f"{day}",
    })
save_ledger(ledger)

# It clashes with the same day, and with the 90 on each side.
assert run("disclose a0 c2 --last-seen 2000-04-01").count("(outside)") == 181
assert run("disclose a0 c2 --ongoing").count("claimed") == 50
assert "Disclosures:\n  a0  c2  ongoing\nWork" in run("status")
run("end-access a0 c2")
assert run("rivals c2 c3").count("(outside)") == 1
assert len(run("history --for a0").splitlines()) == 1 + 200 + 200 + 2

# Last, a packet that has been returned 100,000 times turns out to be another company's.
ledger = load_ledger()
returned = f"p{CLAIMS + 1}"
for n in range(CLAIMS):
    then = datetime.datetime(2001, 1, 1) + datetime.timedelta(minutes=n)
    ledger["history"].append({
        "analyst": f"a{n % ANALYSTS}",
        "packet": returned,
        "company": ledger["packets"][returned]["company"],
        "opened": f"{then.isoformat()}Z",
        "closed": f"{then.isoformat()}Z",
    })
save_ledger(ledger)

run(f"refile {returned} newcomer")
assert run("history --for a0").count("newcomer") == CLAIMS // ANALYSTS

# Its holders' disclosures on a rival of its real company all came too early to clash.
assert run(f"refile {returned} c5").startswith("Clashes: none\n")
