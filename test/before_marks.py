#!/usr/bin/env python3
"""Starts the built server on data that was saved by the last release that had no `varies`.

before_marks.tar.gz has that release's data folder, without the files that only reserve room or keep
idempotency keys, and its replies: to LAYOUT, to two uploads of the time 0900, of which the second
is padded, and to their comparison.
"""
import copy
import json
import pathlib

from harness import log_in, path_of, record, running_server, unpack

LAYOUT = [
    {"tag": 1, "name": "boot", "type": "group", "records": [
        {"tag": 2, "name": "console", "type": "value"},
        {"tag": 4, "name": "build", "type": "group", "records": [{"tag": 5, "name": "time", "type": "value"}]}]},
    {"tag": 9, "name": "mac", "type": "value"},
]


def report_at(client, time, padding=b""):
    """Uploads the blob that has this time, and this padding at the end of `boot`."""
    boot = record(b"V", 2, b"ttyS0") + record(b"G", 4, record(b"V", 5, time)) + padding
    return client.upload(record(b"G", 1, boot) + record(b"V", 9, b"ABCDEF"), "owl").json()


def totals(client, before, after):
    return {change: count for change, count in client.compare(before, after).json()["totals"].items() if count}


unpack("before_marks.tar.gz")
layout, plain, padded, comparison = json.loads(pathlib.Path("replies.json").read_text())

with running_server():
    admin = log_in("admin", "admin password")
    assert admin.send_layout(LAYOUT, "owl").json() == layout == admin.get("/layouts?board=owl&layout_version=1").json()
    assert report_at(admin, b"0900") == plain and report_at(admin, b"0900", b"\xff") == padded
    added_since = {"change": "changed", "totals": comparison["totals"] | {"varied": 0}}
    assert admin.compare(plain, padded).json() == comparison | added_since

    marked = copy.deepcopy(LAYOUT)
    marked[0]["records"][1]["records"][0]["varies"] = True
    assert admin.send_layout(marked, "owl").json()["revision"] == 2
    assert totals(admin, plain, report_at(admin, b"1000")) == {"varied": 3, "same": 2}

    # The old report doesn't say what its padding was, so `boot` has changed for all that's known.
    rebuild, repadded = report_at(admin, b"1000", b"\xff"), report_at(admin, b"1000", b"\0")
    for later in [rebuild, repadded]:
        assert totals(admin, padded, later) == {"changed": 1, "varied": 2, "same": 2}

    sent_again = report_at(admin, b"0900", b"\xff")
    assert totals(admin, sent_again, rebuild) == {"varied": 3, "same": 2}
    assert totals(admin, sent_again, repadded) == {"changed": 1, "varied": 2, "same": 2}
    for report in [plain, padded]:
        assert admin.get(path_of(report)).json() == report
