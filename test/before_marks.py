#!/usr/bin/env python3
"""Starts the built server on data that was saved by the last release that had no `varies`.

before_marks.tar.gz has that release's data folder, without the files that only reserve room or keep
idempotency keys, and its replies: to LAYOUT, to two uploads of the time 0900, of which the second
is padded, and to their comparison.
"""
import copy
import json
import os
import pathlib
import struct
import subprocess
import tarfile
import urllib.request
import zlib

LAYOUT = [
    {"tag": 1, "name": "boot", "type": "group", "records": [
        {"tag": 2, "name": "console", "type": "value"},
        {"tag": 4, "name": "build", "type": "group", "records": [{"tag": 5, "name": "time", "type": "value"}]}]},
    {"tag": 9, "name": "mac", "type": "value"},
]


def record(kind, tag, payload):
    head = struct.pack("<cHI", kind, tag, len(payload))
    return head + struct.pack("<I", zlib.crc32(head + bytes(4) + payload)) + payload


def call(path, token=None, body=None, content_type="application/json"):
    headers = {"content-type": content_type} if body else {}
    if token:
        headers["authorization"] = f"Bearer {token}"
    with urllib.request.urlopen(urllib.request.Request(os.environ["URL"] + path, body, headers), timeout=60) as reply:
        return json.load(reply)


def send_layout(token, records):
    return call("/layouts", token, json.dumps({"board": "owl", "layout_version": "1", "records": records}).encode())


def upload(token, time, padding=b""):
    boot = record(b"V", 2, b"ttyS0") + record(b"G", 4, record(b"V", 5, time)) + padding
    part = b"--form-boundary\r\ncontent-disposition: form-data; name="
    body = b"".join([
        part, b'"board"\r\n\r\nowl\r\n',
        part, b'"layout_version"\r\n\r\n1\r\n',
        part, b'"blob"; filename="boot.bin"\r\n\r\n', record(b"G", 1, boot), record(b"V", 9, b"ABCDEF"),
        b"\r\n--form-boundary--\r\n",
    ])
    return call("/builds", token, body, "multipart/form-data; boundary=form-boundary")


def compare(token, before, after):
    return call(f"/builds/{before['build']['id']}/compare/{after['build']['id']}", token)


def totals(token, before, after):
    return {change: count for change, count in compare(token, before, after)["totals"].items() if count}


with tarfile.open(pathlib.Path(__file__).with_name("before_marks.tar.gz")) as archive:
    archive.extractall()

layout, plain, padded, comparison = json.loads(pathlib.Path("replies.json").read_text())

server = subprocess.Popen([os.environ["PROGRAM"]], env=os.environ | {"DATA": "data"}, stdout=subprocess.PIPE)
try:
    assert server.stdout.readline(), "the server didn't start"
    token = call("/login", None, b'{"name": "admin", "password": "admin password"}')["token"]
    assert send_layout(token, LAYOUT) == layout == call("/layouts?board=owl&layout_version=1", token)
    assert upload(token, b"0900") == plain and upload(token, b"0900", b"\xff") == padded
    assert compare(token, plain, padded) == comparison | {"change": "changed", "totals": comparison["totals"] | {"varied": 0}}

    marked = copy.deepcopy(LAYOUT)
    marked[0]["records"][1]["records"][0]["varies"] = True
    assert send_layout(token, marked)["revision"] == 2
    assert totals(token, plain, upload(token, b"1000")) == {"varied": 3, "same": 2}

    # The old report doesn't say what its padding was, so `boot` has changed for all that's known.
    rebuild, repadded = upload(token, b"1000", b"\xff"), upload(token, b"1000", b"\0")
    for later in [rebuild, repadded]:
        assert totals(token, padded, later) == {"changed": 1, "varied": 2, "same": 2}

    sent_again = upload(token, b"0900", b"\xff")
    assert totals(token, sent_again, rebuild) == {"varied": 3, "same": 2}
    assert totals(token, sent_again, repadded) == {"changed": 1, "varied": 2, "same": 2}
    for report in [plain, padded]:
        assert call(f"/builds/{report['build']['id']}", token) == report

    server.terminate()
    assert server.wait(30) == 0, "the server didn't stop cleanly"
finally:
    server.kill()
