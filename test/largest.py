#!/usr/bin/env python3
"""Sends the largest and costliest blobs through each route of the built server, and kills it.

The blobs are built with Python's own struct and zlib.
"""
import concurrent.futures
import json
import os
import struct
import subprocess
import time
import urllib.request
import zlib

MAX_BLOB = 1 << 20
HEADER = 11
LOGIN = {"name": "admin", "password": "a long password"}
NEW_LOGIN = {"name": "new admin", "password": "another long password"}


def record(kind, tag, payload=b"", damage=0):
    head = struct.pack("<cHI", kind, tag, len(payload))
    return head + struct.pack("<I", zlib.crc32(head + bytes(4) + payload) ^ damage) + payload


def in_groups(levels, payload):
    for _ in range(levels):
        payload = record(b"G", 0, payload)
    return payload


def padded(blob):
    return blob + b"\xff" * (MAX_BLOB - len(blob))


def start(login=LOGIN):
    settings = {"ADMIN_NAME": login["name"], "ADMIN_PASSWORD": login["password"]}
    server = subprocess.Popen([os.environ["PROGRAM"]], env=os.environ | settings, stdout=subprocess.PIPE)
    assert server.stdout.readline(), "the server didn't start"
    return server


def call(path, token=None, body=None, content_type="application/json", method=None):
    headers = {"content-type": content_type} if body else {}
    if token:
        headers["authorization"] = f"Bearer {token}"
    began = time.monotonic()
    request = urllib.request.Request(os.environ["URL"] + path, body, headers, method=method)
    with urllib.request.urlopen(request, timeout=120) as reply:
        content = reply.read()
    print(f"{path}: {len(content)} bytes in {time.monotonic() - began:.2f} s")
    return content


def post(path, token, fields):
    return json.loads(call(path, token, json.dumps(fields).encode()))


def upload(token, blob, version="1"):
    part = b"--form-boundary\r\ncontent-disposition: form-data; name="
    body = b"".join([
        part, b'"board"\r\n\r\nfalcon\r\n',
        part, b'"layout_version"\r\n\r\n', version.encode(), b"\r\n",
        part, b'"blob"; filename="boot.bin"\r\n\r\n', blob, b"\r\n--form-boundary--\r\n",
    ])
    return json.loads(call("/builds", token, body, "multipart/form-data; boundary=form-boundary"))


def count_records(nodes, start, end):
    """Also checks that the nodes cover the bytes from start to end, each once."""
    count = 0
    for node in nodes:
        assert node["offset"] == start and node["size"] > 0
        start += node["size"]
        count += "tag" in node
        if "children" in node:
            count += count_records(node["children"], node["offset"] + HEADER, start)
    assert start == end
    return count


def cases():
    """Returns each blob with the number of records and of faults that it has."""
    most = MAX_BLOB // HEADER
    deep = (MAX_BLOB - 31 * HEADER) // (HEADER + 1)
    junk = MAX_BLOB // (HEADER + 1)
    return [
        (record(b"V", 1, b"x" * (MAX_BLOB - HEADER)), 1, 0),
        (padded(record(b"V", 7) * most), most, 0),
        (padded(b"".join(record(b"V", i % 65536, damage=1) for i in range(most))), most, most),
        (padded(in_groups(31, (record(b"V", 1, damage=1) + b"\0") * deep)), deep + 31, deep),
        (padded(record(b"G", 2, b"?", damage=1) * junk), junk, 2 * junk),
        (padded(in_groups(1000, b"x" * (MAX_BLOB - 1000 * HEADER))), 32, 1),
        (padded(b""), 0, 1),
    ]


server = start()
try:
    token = post("/login", None, LOGIN)["token"]
    key = post("/keys", token, {"label": "ci", "password": LOGIN["password"]})["key"]
    saved = []
    for blob, records, faults in cases():
        report = upload(key, blob)
        assert count_records(report["tree"], 0, MAX_BLOB) == records
        assert len(report["faults"]) == faults and report["build"]["ok"] == (faults == 0)
        saved.append((f"/builds/{report['build']['id']}", blob, records, report))

    # Several machines send the blob with the largest report at once.
    _, worst, _, worst_report = saved[4]
    with concurrent.futures.ThreadPoolExecutor(4) as pool:
        for report in pool.map(lambda i: upload(key, worst, f"2.{i}"), range(4)):
            assert report["faults"] == worst_report["faults"]

    server.kill()
    server.wait()

    # A new admin removes the first, and then reads everything back.
    server = start(NEW_LOGIN)
    first = json.loads(call("/engineers", token))["engineers"][0]
    token = post("/login", None, NEW_LOGIN)["token"]
    call(f"/engineers/{first['id']}", token, method="DELETE")
    assert [it["name"] for it in json.loads(call("/engineers", token))["engineers"]] == [NEW_LOGIN["name"]]
    for i, (path, blob, records, report) in enumerate(saved):
        assert json.loads(call(path, token)) == report and call(f"{path}/blob", token) == blob
        _, _, other_records, other = saved[i - 1]
        totals = json.loads(call(f"{path}/compare/{other['build']['id']}", token))["totals"]
        assert sum(totals.values()) - totals["added"] == records
        assert sum(totals.values()) - totals["removed"] == other_records

    server.terminate()
    assert server.wait(30) == 0, "the server didn't stop cleanly"
finally:
    server.kill()
