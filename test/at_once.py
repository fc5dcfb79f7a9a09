#!/usr/bin/env python3
# Has several people act at once on the built server. Its cores really run side by side, so a change
# can come in the middle of a query, as it can't in a scene.
from concurrent.futures import ThreadPoolExecutor
from helpers.office import call, running_server, sign_in


def at_once(*jobs):
    with ThreadPoolExecutor(len(jobs)) as pool:
        return [started.result() for started in [pool.submit(job) for job in jobs]]


def invite(chair, name):
    call(chair, "people/invite", name=name, email=f"{name}@example.com", role="adviser")


def people_are_listed_as_invitations_are_cancelled(chair):
    staying = {f"guest-{number}" for number in range(100)}
    for name in staying:
        invite(chair, name)

    def invite_and_cancel(name):
        for _ in range(200):
            invite(chair, name)
            ids = {person["name"]: person["id"] for person in call(chair, "people/list")}
            assert staying <= ids.keys()
            call(chair, "people/withdraw", id=ids[name])

    at_once(*[lambda name=name: invite_and_cancel(name) for name in "abcdef"])


with running_server():
    chair = sign_in("chair")
    people_are_listed_as_invitations_are_cancelled(chair)
