#!/usr/bin/env python3
# Has several people act at once on the built server. Its cores really run side by side, so a change
# can come in the middle of a query, as it can't in a scene.
import json
from concurrent.futures import ThreadPoolExecutor
from urllib.error import HTTPError
from helpers.office import LARGEST, call, invited, running_server, sign_in


def at_once(*jobs):
    with ThreadPoolExecutor(len(jobs)) as pool:
        return [started.result() for started in [pool.submit(job) for job in jobs]]


def is_saved(cookie, export, **arguments):
    try:
        call(cookie, export, **arguments)
        return True
    except HTTPError as refusal:
        reason = json.load(refusal)["message"]
        assert reason.startswith(("This has been locked", "This was revised", "Nobody has rated")), reason
        return False


def invite(chair, name):
    call(chair, "people/invite", name=name, email=f"{name}@example.com", role="adviser")


def people_are_listed_as_invitations_are_cancelled(chair):
    staying = {f"guest-{number}" for number in range(100)}
    for name in staying:
        invite(chair, name)

    def invite_and_cancel(name):
        for _ in range(200):
            invite(chair, name)
            ids = {person["name"]: person["id"] for person in call(chair, "people/list")}
            assert staying <= ids.keys()
            call(chair, "people/withdraw", id=ids[name])

    at_once(*[lambda name=name: invite_and_cancel(name) for name in "abcdef"])


def a_lock_races_a_rating_and_a_revision(chair):
    ann = invited(chair, "ann", "adviser")
    cy, di = invited(chair, "cy", "committee"), invited(chair, "di", "committee")
    first = LARGEST | {"reasoning": "Rates have peaked."}
    change = {"was": first, "now": first | {"title": "Sell"}}
    for round in range(300):
        id = call(ann, "recommendations/write", proposal=first)
        for rater in cy, chair:
            call(rater, "rating/rate", id=id, version=1, opinion="sound", note="")
        jobs = [
            lambda: ("lock", is_saved(chair, "chairing/lock", id=id, version=1)),
            lambda: ("rate", is_saved(di, "rating/rate", id=id, version=1, opinion="weak", note="")),
            lambda: ("revise", is_saved(ann, "recommendations/revise", id=id, change=change)),
        ]
        saved = dict(at_once(*jobs[round % 3 :], *jobs[: round % 3]))
        details = call(ann, "reading/details", id=id)
        assert saved["lock"] != saved["revise"]
        if saved["lock"]:
            assert details["wording"]["proposal"] == first
            assert details["ratings"]["tally"] == {"approvals": 2, "objections": int(saved["rate"])}
        else:
            assert details["status"] == "open" and details["ratings"]["raters"] == []


with running_server():
    chair = sign_in("chair")
    a_lock_races_a_rating_and_a_revision(chair)
    people_are_listed_as_invitations_are_cancelled(chair)
