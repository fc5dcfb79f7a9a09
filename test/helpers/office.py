# What the scripts share: starting the built server, and calling its exports as the page would.
import contextlib, json, os, re, subprocess, time, urllib.request, uuid

URL = os.environ["URL"]
PASSWORD = "a-long-password"
SETTINGS = {"ADMIN_EMAIL": "chair@example.com", "ADMIN_PASSWORD": PASSWORD, "SMTP": "log"}

# Each of these characters takes three bytes.
LARGEST = {
    "title": "金" * 140,
    "asset_class": "other",
    "reasoning": "金" * 10_000,
    "target": {"measure": "金" * 140, "direction": "at_most", "figure": "-999,999,999,999.9999", "unit": "sgd"},
    "check_on": "9999-12-31",
}


def wait_for(find):
    for _ in range(600):
        try:
            if found := find():
                return found
        except OSError:
            pass
        time.sleep(0.1)
    raise TimeoutError("the server didn't get there")


# The server is killed at the end, so the next one starts as it would after a crash.
@contextlib.contextmanager
def running_server(**settings):
    log = open("server.log", "a")
    server = subprocess.Popen([os.environ["PROGRAM"]], env=os.environ | SETTINGS | settings, stdout=log, stderr=log)
    try:
        wait_for(lambda: urllib.request.urlopen(f"{URL}/healthz"))
        yield
    finally:
        server.kill()
        server.wait()


def post(cookie, export, arguments):
    headers = {"content-type": "application/json", "origin": URL, "cookie": cookie, "idempotency-key": str(uuid.uuid4())}
    request = urllib.request.Request(f"{URL}/_calls/{export}", json.dumps(arguments).encode(), headers)
    return urllib.request.urlopen(request, timeout=60)


# Returns the export's result, or raises an HTTPError if the call is refused.
def call(cookie, export, **arguments):
    return json.loads(post(cookie, export, arguments).read() or "null")


def sign_in(name):
    reply = post("", "account/sign_in", {"email": f"{name}@example.com", "password": PASSWORD})
    return reply.headers["set-cookie"].split(";")[0]


def mailed_codes():
    return re.findall(r"/reset#([\w.-]+)", open("server.log").read())


# Returns the cookie of someone who has been invited and has signed in.
def invited(chair, name, role):
    earlier = len(mailed_codes())
    call(chair, "people/invite", name=name, email=f"{name}@example.com", role=role)
    [code] = wait_for(lambda: mailed_codes()[earlier:])
    call("", "reset/set_password", code=code, password=PASSWORD)
    return sign_in(name)
