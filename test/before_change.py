#!/usr/bin/env python3
"""Starts the built server on data that was saved by the last release whose comparisons had no `change`.

before_change.tar.gz has that release's data folder, without the files that only reserve room or keep
idempotency keys, and its replies: to three uploads under a layout that marks the time, and to a request
for their first page. They're the time 0900, then 0900 with 100 bytes of 0xff, and 1000 with 100 of 0x00.
"""
import json
import pathlib

from harness import log_in, path_of, record, running_server, unpack


def blob_at(time, padding=b""):
    return record(b"G", 1, record(b"V", 2, b"ttyS0") + record(b"V", 5, time)) + record(b"V", 9, b"ABCDEF") + padding


def change(client, before, after):
    return client.compare(before, after).json()["change"]


unpack("before_change.tar.gz")
replies = json.loads(pathlib.Path("replies.json").read_text())
unpadded, release, zeroed = replies["uploads"]

with running_server():
    admin = log_in("admin", "admin password")
    assert change(admin, unpadded, admin.upload(blob_at(b"1000"), "owl").json()) == "varied"

    # The old reports don't say what their padding was, so it has changed for all that's known.
    rebuild = admin.upload(blob_at(b"1000", b"\xff" * 100), "owl").json()
    assert change(admin, release, release) == "same"
    for before, after in [(release, zeroed), (release, rebuild), (rebuild, release)]:
        assert change(admin, before, after) == "changed"

    # README.md's way around that. The release is already saved under the newest revision.
    blob = admin.get(f"{path_of(release)}/blob").body
    assert admin.upload(blob, "owl").json() == release
    records = admin.get("/layouts?board=owl&layout_version=1").json()["records"]
    admin.send_layout(records, "owl", "1-again")
    sent_again = admin.upload(blob, "owl", "1-again").json()
    assert change(admin, sent_again, rebuild) == change(admin, rebuild, sent_again) == "varied"
    assert change(admin, sent_again, admin.upload(blob_at(b"1100", b"\0" * 100), "owl").json()) == "changed"

    rest = admin.get(f"/builds?board=owl&from={replies['page']['next']}").json()
    assert rest == {"builds": [release["build"], unpadded["build"]], "next": None}
    for report in replies["uploads"]:
        assert admin.get(path_of(report)).json() == report
