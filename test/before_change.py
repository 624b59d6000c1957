#!/usr/bin/env python3
"""Starts the built server on data that was saved by the last release whose comparisons had no `change`.

before_change.tar.gz has that release's data folder, without the files that only reserve room or keep
idempotency keys, and its replies: to three uploads under a layout that marks the time, and to a request
for their first page. They're the time 0900, then 0900 with 100 bytes of 0xff, and 1000 with 100 of 0x00.
"""
import json
import os
import pathlib
import struct
import subprocess
import tarfile
import urllib.request
import zlib


def record(kind, tag, payload):
    head = struct.pack("<cHI", kind, tag, len(payload))
    return head + struct.pack("<I", zlib.crc32(head + bytes(4) + payload)) + payload


def blob_at(time, padding=b""):
    return record(b"G", 1, record(b"V", 2, b"ttyS0") + record(b"V", 5, time)) + record(b"V", 9, b"ABCDEF") + padding


def call(path, token=None, body=None, content_type="application/json"):
    headers = {"content-type": content_type} if body else {}
    if token:
        headers["authorization"] = f"Bearer {token}"
    with urllib.request.urlopen(urllib.request.Request(os.environ["URL"] + path, body, headers), timeout=60) as reply:
        return reply.read()


def call_json(path, token=None, fields=None):
    return json.loads(call(path, token, fields and json.dumps(fields).encode()))


def upload(token, blob, version="1"):
    part = b"--form-boundary\r\ncontent-disposition: form-data; name="
    body = b"".join([
        part, b'"board"\r\n\r\nowl\r\n',
        part, b'"layout_version"\r\n\r\n', version.encode(), b"\r\n",
        part, b'"blob"; filename="boot.bin"\r\n\r\n', blob, b"\r\n--form-boundary--\r\n",
    ])
    return json.loads(call("/builds", token, body, "multipart/form-data; boundary=form-boundary"))


def change(token, before, after):
    return call_json(f"/builds/{before['build']['id']}/compare/{after['build']['id']}", token)["change"]


with tarfile.open(pathlib.Path(__file__).with_name("before_change.tar.gz")) as archive:
    archive.extractall()

replies = json.loads(pathlib.Path("replies.json").read_text())
unpadded, release, zeroed = replies["uploads"]

server = subprocess.Popen([os.environ["PROGRAM"]], env=os.environ | {"DATA": "data"}, stdout=subprocess.PIPE)
try:
    assert server.stdout.readline(), "the server didn't start"
    token = call_json("/login", None, {"name": "admin", "password": "admin password"})["token"]
    assert change(token, unpadded, upload(token, blob_at(b"1000"))) == "varied"

    # The old reports don't say what their padding was, so it has changed for all that's known.
    rebuild = upload(token, blob_at(b"1000", b"\xff" * 100))
    assert change(token, release, release) == "same"
    for before, after in [(release, zeroed), (release, rebuild), (rebuild, release)]:
        assert change(token, before, after) == "changed"

    # README.md's way around that. The release is already saved under the newest revision.
    blob = call(f"/builds/{release['build']['id']}/blob", token)
    assert upload(token, blob) == release
    records = call_json("/layouts?board=owl&layout_version=1", token)["records"]
    call_json("/layouts", token, {"board": "owl", "layout_version": "1-again", "records": records})
    sent_again = upload(token, blob, "1-again")
    assert change(token, sent_again, rebuild) == change(token, rebuild, sent_again) == "varied"
    assert change(token, sent_again, upload(token, blob_at(b"1100", b"\0" * 100))) == "changed"

    rest = call_json(f"/builds?board=owl&from={replies['page']['next']}", token)
    assert rest == {"builds": [release["build"], unpadded["build"]], "next": None}
    for report in replies["uploads"]:
        assert call_json(f"/builds/{report['build']['id']}", token) == report

    server.terminate()
    assert server.wait(30) == 0, "the server didn't stop cleanly"
finally:
    server.kill()
