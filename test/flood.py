#!/usr/bin/env python3
# Has welders log the longest jobs as fast as they can, and checks that the inspectors can still
# work. Each flood offers more than one request's memory could hold.
import http.client, json, multiprocessing
from built_server import PORT, Person, add_welder, serving, timed

SENDERS, JOBS_EACH = 32, 5000
WORK = {"description": "🔥" * 200, "done_on": "1950-01-01", "process": "tig", "metal": "titanium", "thickness": 6}


# Stops at the first refusal, and returns how many jobs were saved.
def send_jobs(sender):
    connection = http.client.HTTPConnection("127.0.0.1", PORT, timeout=60)
    headers = {"content-type": "application/json", "origin": f"http://127.0.0.1:{PORT}", "cookie": sender.cookie}
    body = json.dumps({"work": WORK})
    for saved in range(JOBS_EACH):
        connection.request("POST", "/_calls/jobs/log", body, headers)
        reply = connection.getresponse()
        answer = reply.read()
        if reply.status != 200:
            assert reply.status == 400, (reply.status, answer)
            return saved
    return JOBS_EACH


def flood(senders):
    with multiprocessing.get_context("fork").Pool(SENDERS) as pool:
        return sum(pool.map(send_jobs, senders))


def check_screens(admin, waiting):
    queue = timed(admin, "review/queue")
    assert len(queue["jobs"]) == 50 and queue["more"] == waiting - 50
    timed(admin, "workshop/overview")


with serving() as log:
    admin = Person("admin@example.com")
    welder = add_welder(admin, 0, log)
    from_one = flood([welder] * SENDERS)
    assert from_one == len(welder.call("logbooks/mine")["jobs"]) == 5000
    check_screens(admin, from_one)

    from_many = flood([add_welder(admin, number, log) for number in range(1, SENDERS + 1)])
    assert from_many == SENDERS * JOBS_EACH
    check_screens(admin, from_one + from_many)
