#!/usr/bin/env python3
# Fills the built server with five years of daily jobs for several welders, and checks the lapse
# dates and how long the screens' queries take. Set WELDERS to try a larger workshop.
import datetime, http.client, json, os, re, subprocess, tempfile, time
from concurrent.futures import ThreadPoolExecutor

WELDERS = int(os.environ.get("WELDERS", 2))
DAYS = 5 * 365
PORT, PASSWORD = int(os.environ["PORT"]), "a-long-password-for-tests"
TESTED_ON = datetime.date(2019, 1, 1)


class Person:
    def __init__(self, email=None):
        self.cookie = ""
        if email:
            self.call("account/sign_in", email=email, password=PASSWORD)

    def call(self, export, **arguments):
        connection = http.client.HTTPConnection("127.0.0.1", PORT, timeout=60)
        headers = {"content-type": "application/json", "origin": f"http://127.0.0.1:{PORT}"}
        connection.request("POST", f"/_calls/{export}", json.dumps(arguments), headers | {"cookie": self.cookie})
        reply = connection.getresponse()
        body = reply.read()
        assert reply.status < 300, (export, reply.status, body)
        self.cookie = reply.getheader("set-cookie", self.cookie).split(";")[0]
        return json.loads(body or "null")


def wait_for(find):
    for _ in range(300):
        if found := find():
            return found
        time.sleep(0.1)
    raise TimeoutError("the server's log never showed it")


def add_welder(admin, number, log):
    email = f"welder{number}@example.com"
    admin.call("people/invite", name=f"Welder {number}", email=email, role="welder")
    codes = wait_for(lambda: re.findall(r"/reset#([\w.-]+)", open(log).read())[number:])
    Person().call("reset/set_password", code=codes[0], password=PASSWORD)
    return Person(email)


def fill_logbook(admin, welder):
    kind = {"process": "tig", "metal": "titanium"}
    welder_id = welder.call("account/me")["id"]
    for thinnest in range(1, 5):
        scope = kind | {"thinnest": thinnest, "thickest": 12}
        admin.call("qualifications/enter", welder_id=welder_id, scope=scope, tested_on=str(TESTED_ON), certificate="")
    for day in range(DAYS):
        done_on = str(TESTED_ON + datetime.timedelta(days=day))
        welder.call("jobs/log", work=kind | {"description": f"Job {day}", "done_on": done_on, "thickness": 6})


def timed(person, export):
    start = time.monotonic()
    result = person.call(export)
    seconds = time.monotonic() - start
    print(f"{export}: {seconds:.2f} s")
    assert seconds < 10
    return result


def check(log):
    admin = Person("admin@example.com")
    welders = [add_welder(admin, number, log) for number in range(WELDERS)]
    with ThreadPoolExecutor(16) as pool:
        list(pool.map(lambda welder: fill_logbook(admin, welder), welders))
        queue = timed(admin, "review/queue")
        assert len(queue["jobs"]) + queue["more"] == WELDERS * DAYS
        jobs = [job for welder in welders for job in welder.call("logbooks/mine")["jobs"]]
        list(pool.map(lambda job: admin.call("review/confirm", seen=job), jobs))

    assert len(timed(welders[0], "logbooks/mine")["jobs"]) == DAYS
    workshop = timed(admin, "workshop/overview")
    # The last job was done on 30 December 2023.
    assert [it["last_day"] for it in workshop["qualifications"]] == ["2024-06-30"] * WELDERS * 4


with tempfile.TemporaryDirectory() as folder:
    log = f"{folder}/log"
    settings = {"DATA": f"{folder}/data", "SMTP": "log", "ADMIN_EMAIL": "admin@example.com", "ADMIN_PASSWORD": PASSWORD}
    with open(log, "w") as output:
        server = subprocess.Popen([os.environ["PROGRAM"]], env=os.environ | settings, stdout=output, stderr=output)
    try:
        wait_for(lambda: "listening" in open(log).read())
        check(log)
    finally:
        server.terminate()
        server.wait()
