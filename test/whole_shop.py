#!/usr/bin/env python3
# Pastes the most rows and dates that the limits allow, and checks that they outlast a restart.
import datetime, tempfile
from built_server import Person, serving, timed

WELDERS, EACH = 40, 5
TESTED_ON = datetime.date(2019, 1, 1)
DATES = [str(TESTED_ON + datetime.timedelta(days=20 * n)) for n in range(1, 101)]
LAST_DAY = "2024-12-23"  # The last date is 23 June 2024.
SOURCE = "🔥" * 200


def row(welder, thinnest):
    return "\t".join([f"Welder {welder}", "GTAW", "Titanium", str(thinnest), "12", str(TESTED_ON), "🔥" * 60, *DATES])


def paste(admin):
    for number in range(WELDERS):
        admin.call("people/invite", name=f"Welder {number}", email=f"welder{number}@example.com", role="welder")
    rows = "\n".join(row(welder, 1 + n) for welder in range(WELDERS) for n in range(EACH))
    status, refusal = admin.post("pastes/save", source=SOURCE, rows=rows + "\n" + row(0, 9))
    assert status == 400 and b"up to 200 rows" in refusal, (status, refusal)

    preview = timed(admin, "pastes/preview", rows=rows)
    assert [it["last_day"] for it in preview["outlooks"]] == [LAST_DAY] * 200 and not preview["faults"]
    return timed(admin, "pastes/save", source=SOURCE, rows=rows)


def check(admin, ids):
    workshop = timed(admin, "workshop/overview")
    assert [it["last_day"] for it in workshop["qualifications"]] == [LAST_DAY] * 200
    for at, id in enumerate(ids):
        found = admin.call("logbooks/with_qualification", id=id)
        paper = found["qualification"]["paper"]
        assert (found["book"]["welder"], paper["source"], paper["dates"]) == (f"Welder {at // EACH}", SOURCE, DATES)


with tempfile.TemporaryDirectory() as data:
    with serving(data):
        ids = paste(Person("admin@example.com"))
    with serving(data):
        check(Person("admin@example.com"), ids)
