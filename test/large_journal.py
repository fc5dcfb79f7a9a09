#!/usr/bin/env python3
# Gives the built server a journal of 3,000 of the largest recommendations, kills it, and checks that
# they're all there after a restart. It gets too little memory for a request to hold all their
# reasoning at once, so every query that lists or searches them has to do without that. One of them
# is then chased.
import time
from helpers.office import LARGEST, call, invited, running_server, sign_in, wait_for

COUNT = 3000
MEMORY = "256M"

with running_server(STET_MEMORY=MEMORY):
    chair = sign_in("chair")
    ann = invited(chair, "ann", "adviser")
    ids = [call(ann, "recommendations/write", proposal=LARGEST) for _ in range(COUNT)]

with running_server(STET_MEMORY=MEMORY):
    began = time.monotonic()
    assert [entry["id"] for entry in call(chair, "journal/entries")] == ids
    assert len(call(chair, "desk/mine")["to_rate"]) == COUNT
    assert call(chair, "patterns/everyone")[0]["in_progress"] == COUNT
    assert call(ann, "patterns/adviser", id=call(ann, "account/me")["id"])["in_progress"] == COUNT
    assert call(ann, "reading/details", id=ids[-1])["wording"]["proposal"] == LARGEST
    print(f"The queries took {time.monotonic() - began:.2f} s.")

    began = time.monotonic()
    assert call(chair, "search/hits", ids=ids, spellings=["yen", "金"]) == [{"id": id, "spellings": ["金"]} for id in ids]
    passages = call(chair, "search/passages", wanted=[{"id": id, "spellings": ["金"]} for id in ids[:100]])
    assert [passage["excerpt"]["after"] for passage in passages] == ["金" * 60] * 100
    print(f"The search took {time.monotonic() - began:.2f} s.")

    invited(chair, "cy", "committee")
    call(chair, "chairing/chase", id=ids[-1])
    wait_for(lambda: f"/recommendations/{ids[-1]}" in open("server.log").read())
