#!/usr/bin/env python3
"""Starts the built server on data that was saved by the last release that had no layouts.

before_layouts.tar.gz has that release's data folder, without the files that only reserve room or
keep idempotency keys, and its reply to the one upload. That blob's MAC address record is erased.
"""
import json
import pathlib

from harness import log_in, path_of, running_server, unpack

LAYOUT = [
    {"tag": 1, "name": "boot", "type": "group", "records": [{"tag": 2, "name": "console", "type": "value"}]},
    {"tag": 9, "name": "mac", "type": "value"},
]

unpack("before_layouts.tar.gz")
old = json.loads(pathlib.Path("report.json").read_text())
unchecked = old | {"build": old["build"] | {"layout_revision": None, "breach_count": 0}, "breaches": []}
path = path_of(old)

with running_server():
    admin = log_in("admin", "admin password")
    assert admin.get(path).json() == unchecked and unchecked["build"]["ok"]
    blob = admin.get(f"{path}/blob").body
    repeated = admin.upload(blob, "falcon", "3")
    assert repeated.status == 200 and repeated.json() == unchecked

    admin.send_layout(LAYOUT, "falcon", "3")
    reply = admin.upload(blob, "falcon", "3")
    checked = reply.json()
    assert reply.status == 201 and not checked["build"]["ok"]
    assert [(it["offset"], it["breach"], it["path"]) for it in checked["breaches"]] == [(0, "missing", [9])]
    assert admin.get(path).json() == unchecked
    assert admin.get("/builds").json()["builds"] == [checked["build"], unchecked["build"]]
