# What the scripts here share: starting the built server, and calling it as the page would.
import contextlib, http.client, json, os, re, subprocess, tempfile, time

PORT, PASSWORD = int(os.environ["PORT"]), "a-long-password-for-tests"


class Person:
    def __init__(self, email=None):
        self.cookie = ""
        if email:
            self.call("account/sign_in", email=email, password=PASSWORD)

    def post(self, export, **arguments):
        connection = http.client.HTTPConnection("127.0.0.1", PORT, timeout=60)
        headers = {"content-type": "application/json", "origin": f"http://127.0.0.1:{PORT}"}
        connection.request("POST", f"/_calls/{export}", json.dumps(arguments), headers | {"cookie": self.cookie})
        reply = connection.getresponse()
        self.cookie = reply.getheader("set-cookie", self.cookie).split(";")[0]
        return reply.status, reply.read()

    def call(self, export, **arguments):
        status, body = self.post(export, **arguments)
        assert status < 300, (export, status, body)
        return json.loads(body or "null")


def wait_for(find):
    for _ in range(300):
        if found := find():
            return found
        time.sleep(0.1)
    raise TimeoutError("the server's log never showed it")


def add_welder(admin, number, log):
    email = f"welder{number}@example.com"
    admin.call("people/invite", name=f"Welder {number}", email=email, role="welder")
    codes = wait_for(lambda: re.findall(r"/reset#([\w.-]+)", open(log).read())[number:])
    Person().call("reset/set_password", code=codes[0], password=PASSWORD)
    return Person(email)


def timed(person, export, **arguments):
    start = time.monotonic()
    result = person.call(export, **arguments)
    seconds = time.monotonic() - start
    print(f"{export}: {seconds:.2f} s")
    assert seconds < 10
    return result


# Gives the path of the server's log, which has the mail that it would send. It starts empty,
# unless it's given a data folder.
@contextlib.contextmanager
def serving(data=None):
    with tempfile.TemporaryDirectory() as folder:
        log = f"{folder}/log"
        settings = {"DATA": data or f"{folder}/data", "SMTP": "log", "ADMIN_EMAIL": "admin@example.com", "ADMIN_PASSWORD": PASSWORD}
        with open(log, "w") as output:
            server = subprocess.Popen([os.environ["PROGRAM"]], env=os.environ | settings, stdout=output, stderr=output)
        try:
            wait_for(lambda: "listening" in open(log).read())
            yield log
        finally:
            server.terminate()
            server.wait()
