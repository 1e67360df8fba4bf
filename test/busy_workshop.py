#!/usr/bin/env python3
# Fills the built server with five years of daily jobs for several welders, and checks the lapse
# dates and how long the screens' queries take. Set WELDERS to try a larger workshop.
import datetime, os
from concurrent.futures import ThreadPoolExecutor
from built_server import Person, add_welder, serving, timed

WELDERS = int(os.environ.get("WELDERS", 2))
DAYS = 5 * 365
TESTED_ON = datetime.date(2019, 1, 1)


def fill_logbook(admin, welder):
    kind = {"process": "tig", "metal": "titanium"}
    welder_id = welder.call("account/me")["id"]
    for thinnest in range(1, 5):
        scope = kind | {"thinnest": thinnest, "thickest": 12}
        admin.call("qualifications/enter", welder_id=welder_id, scope=scope, tested_on=str(TESTED_ON), certificate="")
    for day in range(DAYS):
        done_on = str(TESTED_ON + datetime.timedelta(days=day))
        welder.call("jobs/log", work=kind | {"description": f"Job {day}", "done_on": done_on, "thickness": 6})


def check(log):
    admin = Person("admin@example.com")
    welders = [add_welder(admin, number, log) for number in range(WELDERS)]
    with ThreadPoolExecutor(16) as pool:
        list(pool.map(lambda welder: fill_logbook(admin, welder), welders))
        queue = timed(admin, "review/queue")
        assert len(queue["jobs"]) + queue["more"] == WELDERS * DAYS
        jobs = [job for welder in welders for job in welder.call("logbooks/mine")["jobs"]]
        list(pool.map(lambda job: admin.call("review/confirm", seen=job), jobs))

    assert len(timed(welders[0], "logbooks/mine")["jobs"]) == DAYS
    workshop = timed(admin, "workshop/overview")
    # The last job was done on 30 December 2023.
    assert [it["last_day"] for it in workshop["qualifications"]] == ["2024-06-30"] * WELDERS * 4


with serving() as log:
    check(log)
