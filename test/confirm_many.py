#!/usr/bin/env python3
# Confirms a screenful of the longest jobs, and then as many short ones as fit in a request. Checks
# that they outlast a restart.
import json, tempfile
from concurrent.futures import ThreadPoolExecutor
from built_server import Person, add_welder, serving, timed

WELDERS, JOBS_EACH, LARGEST_REQUEST = 2, 5000, 2_000_000


def log_jobs(welder, count, description, done_on):
    work = {"description": description, "done_on": done_on, "process": "tig", "metal": "titanium", "thickness": 6}
    with ThreadPoolExecutor(16) as pool:
        list(pool.map(lambda _: welder.call("jobs/log", work=work), range(count)))


def confirm_all(admin, jobs):
    assert timed(admin, "review/confirm_all", seen=jobs) == [job["id"] for job in jobs]


# Returns how many jobs it left waiting.
def confirm(log):
    admin = Person("admin@example.com")
    welders = [add_welder(admin, number, log) for number in range(WELDERS)]
    log_jobs(welders[0], 50, "🔥" * 200, "1950-01-01")
    confirm_all(admin, [it["job"] for it in admin.call("review/queue")["jobs"]])

    for welder in welders:
        log_jobs(welder, JOBS_EACH, "x", "2020-01-01")
    waiting = [job for welder in welders for job in welder.call("logbooks/mine")["jobs"][:JOBS_EACH]]
    most = (LARGEST_REQUEST - 20) // len(json.dumps(waiting[0]) + ", ")
    assert most < len(waiting)
    confirm_all(admin, waiting[:most])
    return len(waiting) - most


with tempfile.TemporaryDirectory() as data:
    with serving(data) as log:
        left = confirm(log)
    with serving(data):
        assert Person("admin@example.com").call("review/count") == left
