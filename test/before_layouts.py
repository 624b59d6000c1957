#!/usr/bin/env python3
"""Starts the built server on data that was saved by the last release that had no layouts.

before_layouts.tar.gz has that release's data folder, without the files that only reserve room or
keep idempotency keys, and its reply to the one upload. That blob's MAC address record is erased.
"""
import json
import os
import pathlib
import subprocess
import tarfile
import urllib.request

LAYOUT = [
    {"tag": 1, "name": "boot", "type": "group", "records": [{"tag": 2, "name": "console", "type": "value"}]},
    {"tag": 9, "name": "mac", "type": "value"},
]


def call(path, token=None, body=None, content_type="application/json"):
    headers = {"content-type": content_type} if body else {}
    if token:
        headers["authorization"] = f"Bearer {token}"
    with urllib.request.urlopen(urllib.request.Request(os.environ["URL"] + path, body, headers), timeout=60) as reply:
        return reply.status, reply.read()


def call_json(path, token=None, fields=None):
    return json.loads(call(path, token, fields and json.dumps(fields).encode())[1])


def upload(token, blob):
    part = b"--form-boundary\r\ncontent-disposition: form-data; name="
    body = b"".join([
        part, b'"board"\r\n\r\nfalcon\r\n',
        part, b'"layout_version"\r\n\r\n3\r\n',
        part, b'"blob"; filename="boot.bin"\r\n\r\n', blob, b"\r\n--form-boundary--\r\n",
    ])
    status, content = call("/builds", token, body, "multipart/form-data; boundary=form-boundary")
    return status, json.loads(content)


with tarfile.open(pathlib.Path(__file__).with_name("before_layouts.tar.gz")) as archive:
    archive.extractall()

old = json.loads(pathlib.Path("report.json").read_text())
unchecked = old | {"build": old["build"] | {"layout_revision": None, "breach_count": 0}, "breaches": []}
path = f"/builds/{old['build']['id']}"

server = subprocess.Popen([os.environ["PROGRAM"]], env=os.environ | {"DATA": "data"}, stdout=subprocess.PIPE)
try:
    assert server.stdout.readline(), "the server didn't start"
    token = call_json("/login", None, {"name": "admin", "password": "admin password"})["token"]
    assert call_json(path, token) == unchecked and unchecked["build"]["ok"]
    _, blob = call(f"{path}/blob", token)
    assert upload(token, blob) == (200, unchecked)

    call_json("/layouts", token, {"board": "falcon", "layout_version": "3", "records": LAYOUT})
    status, checked = upload(token, blob)
    assert status == 201 and not checked["build"]["ok"]
    assert [(it["offset"], it["breach"], it["path"]) for it in checked["breaches"]] == [(0, "missing", [9])]
    assert call_json(path, token) == unchecked
    assert call_json("/builds", token)["builds"] == [checked["build"], unchecked["build"]]

    server.terminate()
    assert server.wait(30) == 0, "the server didn't stop cleanly"
finally:
    server.kill()
