#!/usr/bin/env python3
# Gives the built server a journal of 1,000 of the largest recommendations, kills it, and checks that
# they're all there after a restart.
import json, os, re, subprocess, time, urllib.request, uuid

URL = os.environ["URL"]
COUNT = 1000
PASSWORD = "a-long-password"
SETTINGS = {"ADMIN_EMAIL": "chair@example.com", "ADMIN_PASSWORD": PASSWORD, "SMTP": "log"}

# Each of these characters takes three bytes.
LARGEST = {
    "title": "金" * 140,
    "asset_class": "other",
    "reasoning": "金" * 10_000,
    "target": {"measure": "金" * 140, "direction": "at_most", "figure": "-999,999,999,999.9999", "unit": "sgd"},
    "check_on": "9999-12-31",
}


def wait_for(find):
    for _ in range(600):
        try:
            if found := find():
                return found
        except OSError:
            pass
        time.sleep(0.1)
    raise TimeoutError("the server didn't get there")


def start():
    log = open("server.log", "a")
    return subprocess.Popen([os.environ["PROGRAM"]], env=os.environ | SETTINGS, stdout=log, stderr=log)


def call(cookie, export, **arguments):
    headers = {"content-type": "application/json", "origin": URL, "cookie": cookie, "idempotency-key": str(uuid.uuid4())}
    request = urllib.request.Request(f"{URL}/_calls/{export}", json.dumps(arguments).encode(), headers)
    return urllib.request.urlopen(request, timeout=60)


def sign_in(email):
    return call("", "account/sign_in", email=email, password=PASSWORD).headers["set-cookie"].split(";")[0]


def invite_adviser(chair):
    call(chair, "people/invite", name="Ann", email="ann@example.com", role="adviser")
    link = wait_for(lambda: re.search(r"/reset#([\w.-]+)", open("server.log").read()))
    call("", "reset/set_password", code=link[1], password=PASSWORD)
    return sign_in("ann@example.com")


def wait_until_up():
    wait_for(lambda: urllib.request.urlopen(f"{URL}/healthz"))


server = start()
try:
    wait_until_up()
    chair = sign_in("chair@example.com")
    ann = invite_adviser(chair)
    ids = [json.load(call(ann, "recommendations/write", proposal=LARGEST)) for _ in range(COUNT)]

    server.kill()
    server.wait()
    server = start()
    wait_until_up()

    began = time.monotonic()
    assert [entry["id"] for entry in json.load(call(chair, "journal/entries"))] == ids
    assert len(json.load(call(chair, "desk/mine"))["to_rate"]) == COUNT
    assert json.load(call(chair, "patterns/everyone"))[0]["in_progress"] == COUNT
    assert json.load(call(ann, "reading/details", id=ids[-1]))["wording"]["proposal"] == LARGEST
    print(f"The four queries took {time.monotonic() - began:.2f} s.")
finally:
    server.kill()
    server.wait()
