#!/usr/bin/env python3
# The chair's desk opens on a journal as large as README.md says. It only just fits in a request's
# memory, so one more copy of its entries fails this. It's too slow for the gate, so run it by hand,
# after `stet build`, with `python3 slow/largest_desk.py`.
import os, sys, tempfile
from concurrent.futures import ThreadPoolExecutor
from pathlib import Path

top = Path(__file__).resolve().parent.parent
os.environ.update(PROGRAM=str(top / "tmp/main"), PORT="8471", URL="http://127.0.0.1:8471")
sys.path.insert(0, str(top / "test"))
from helpers.office import LARGEST, call, invited, running_server, sign_in

COUNT = 72_000

with tempfile.TemporaryDirectory() as folder:
    os.chdir(folder)
    with running_server(DATA="data"):
        chair = sign_in("chair")
        advisers = [invited(chair, f"adviser-{number}", "adviser") for number in range(6)]
        raters = [invited(chair, name, "committee") for name in ("cy", "di")]

        # One is left unrated, one is ready to lock and one is locked. A desk has no reasoning.
        def write_three(author):
            ids = [call(author, "recommendations/write", proposal=LARGEST | {"reasoning": "金"}) for _ in range(3)]
            for id in ids[1:]:
                for rater in raters:
                    call(rater, "rating/rate", id=id, version=1, opinion="sound", note="")
            call(chair, "chairing/lock", id=ids[2], version=1)

        with ThreadPoolExecutor(len(advisers)) as pool:
            list(pool.map(write_three, advisers * (COUNT // 3 // len(advisers))))

        desk = call(chair, "desk/mine")
        third = COUNT // 3
        assert [len(desk[name]) for name in ("to_rate", "to_lock", "in_progress")] == [2 * third, third, third]
        assert desk["ratings_to_come"] == {entry["id"]: 1 for entry in desk["to_lock"]}
