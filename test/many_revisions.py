#!/usr/bin/env python3
# However often an adviser has revised a recommendation, the chair can open it, rate it and lock it,
# and a rater is reminded of their last rating.
# The server gets little memory, so that fewer revisions are needed to show that.
from helpers.office import LARGEST, call, invited, running_server, sign_in

VERSIONS = 1600

with running_server(STET_MEMORY="256M"):
    chair = sign_in("chair")
    ann, cy = invited(chair, "ann", "adviser"), invited(chair, "cy", "committee")
    proposal = LARGEST
    id = call(ann, "recommendations/write", proposal=proposal)
    for version in range(2, VERSIONS + 1):
        if version < VERSIONS:
            call(cy, "rating/rate", id=id, version=version - 1, opinion="sound", note=f"On {version - 1}")
        change = {"was": proposal, "now": LARGEST | {"title": f"Version {version}"}}
        proposal = call(ann, "recommendations/revise", id=id, change=change)

    assert call(chair, "reading/details", id=id)["wording"]["proposal"] == proposal
    assert call(chair, "reading/revisions", id=id, through=None)[0]["after"] == proposal
    assert call(cy, "reading/details", id=id)["ratings"]["mine_before_revision"]["note"] == f"On {VERSIONS - 2}"
    for rater in cy, chair:
        call(rater, "rating/rate", id=id, version=VERSIONS, opinion="weak", note="")
    call(chair, "chairing/lock", id=id, version=VERSIONS)
    assert call(chair, "reading/details", id=id)["status"] == "locked"
