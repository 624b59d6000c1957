#!/usr/bin/env python3
"""Sends the largest and costliest blobs and layouts through the built server, and kills it.

The blobs are built with Python's own struct and zlib.
"""
import concurrent.futures
import json
import os
import struct
import subprocess
import time
import urllib.request
import zlib

MAX_BLOB = 1 << 20
MAX_LAYOUT = 1 << 20
HEADER = 11
LOGIN = {"name": "admin", "password": "a long password"}
NEW_LOGIN = {"name": "new admin", "password": "another long password"}


def record(kind, tag, payload=b"", damage=0):
    head = struct.pack("<cHI", kind, tag, len(payload))
    return head + struct.pack("<I", zlib.crc32(head + bytes(4) + payload) ^ damage) + payload


def in_groups(levels, payload):
    for _ in range(levels):
        payload = record(b"G", 0, payload)
    return payload


def padded(blob):
    return blob + b"\xff" * (MAX_BLOB - len(blob))


def start(login=LOGIN):
    settings = {"ADMIN_NAME": login["name"], "ADMIN_PASSWORD": login["password"]}
    server = subprocess.Popen([os.environ["PROGRAM"]], env=os.environ | settings, stdout=subprocess.PIPE)
    assert server.stdout.readline(), "the server didn't start"
    return server


def call(path, token=None, body=None, content_type="application/json", method=None):
    headers = {"content-type": content_type} if body else {}
    if token:
        headers["authorization"] = f"Bearer {token}"
    began = time.monotonic()
    request = urllib.request.Request(os.environ["URL"] + path, body, headers, method=method)
    with urllib.request.urlopen(request, timeout=120) as reply:
        content = reply.read()
    print(f"{path}: {len(content)} bytes in {time.monotonic() - began:.2f} s")
    return content


def post(path, token, fields):
    return json.loads(call(path, token, json.dumps(fields).encode()))


def upload(token, blob, version="1", board="falcon"):
    part = b"--form-boundary\r\ncontent-disposition: form-data; name="
    body = b"".join([
        part, b'"board"\r\n\r\n', board.encode(), b"\r\n",
        part, b'"layout_version"\r\n\r\n', version.encode(), b"\r\n",
        part, b'"blob"; filename="boot.bin"\r\n\r\n', blob, b"\r\n--form-boundary--\r\n",
    ])
    return json.loads(call("/builds", token, body, "multipart/form-data; boundary=form-boundary"))


def count_records(nodes, start, end):
    """Also checks that the nodes cover the bytes from start to end, each once."""
    count = 0
    for node in nodes:
        assert node["offset"] == start and node["size"] > 0
        start += node["size"]
        count += "tag" in node
        if "children" in node:
            count += count_records(node["children"], node["offset"] + HEADER, start)
    assert start == end
    return count


def cases():
    """Returns each blob with the number of records and of faults that it has."""
    most = MAX_BLOB // HEADER
    deep = (MAX_BLOB - 31 * HEADER) // (HEADER + 1)
    junk = MAX_BLOB // (HEADER + 1)
    return [
        (record(b"V", 1, b"x" * (MAX_BLOB - HEADER)), 1, 0),
        (padded(record(b"V", 7) * most), most, 0),
        (padded(b"".join(record(b"V", i % 65536, damage=1) for i in range(most))), most, most),
        (padded(in_groups(31, (record(b"V", 1, damage=1) + b"\0") * deep)), deep + 31, deep),
        (padded(record(b"G", 2, b"?", damage=1) * junk), junk, 2 * junk),
        (padded(in_groups(1000, b"x" * (MAX_BLOB - 1000 * HEADER))), 32, 1),
        (padded(b""), 0, 1),
    ]


def values(tags, **fields):
    return [{"tag": tag, "name": f"v{tag}", "type": "value", **fields} for tag in tags]


def groups(tag, entries, name="g"):
    return [{"tag": tag, "name": name, "type": "group", "max_count": 100_000, "records": entries}]


def send_layout(token, version, entries):
    """Pads the body to the largest size that's allowed."""
    fields = {"board": "big", "layout_version": version, "records": entries}
    body = json.dumps(fields, separators=(",", ":")).encode().ljust(MAX_LAYOUT)
    assert json.loads(call("/layouts", token, body)) == fields | {"revision": 1}


def layout_cases():
    """Returns each layout and blob, with the count of breaches and the last one that's listed."""
    most = MAX_BLOB // HEADER
    empty_groups = padded(record(b"G", 1) * most)

    def deep_junk(tag):
        """Has the longest names and paths, and the most faults."""
        count = (MAX_BLOB - 14 * HEADER) // (HEADER + 1)
        entries = groups(tag, values([5]), "n" * 100)
        for _ in range(14):
            entries = groups(0, entries, "n" * 100)
        blob = padded(in_groups(14, record(b"G", tag, b"?", damage=1) * count))
        return entries, blob, count, (14 * HEADER + 999 * (HEADER + 1), [0] * 14 + [tag, 5])

    return [
        (groups(1, values(range(1, 501))), record(b"G", 1) * 95_000, 47_500_000, (11, [1, 500])),
        (groups(1, values(range(23_000, 0, -1))), empty_groups, most * 23_000, (0, [1, 1000])),
        # Each group lacks just one entry of many, so it takes 1,000 groups to fill the list.
        (groups(1, values(range(1, 17_000), min_count=0) + values([0])), empty_groups, most, (999 * HEADER, [1, 0])),
        (values(range(23_000)), padded(b"".join(record(b"V", i % 65536) for i in range(most))),
         most - 23_000, (23_999 * HEADER, [23_999])),
        deep_junk(1),
        deep_junk(2),
    ]


def check_layouts(token, key):
    """Returns each layout and its build's report."""
    checked = []
    for version, (entries, blob, count, last) in enumerate(layout_cases()):
        send_layout(token, str(version), entries)
        began = time.monotonic()
        report = upload(key, blob, str(version), "big")
        assert time.monotonic() - began < 10
        assert report["build"]["breach_count"] == count and not report["build"]["ok"]
        listed = [(it["offset"], it["path"]) for it in report["breaches"]]
        assert len(listed) == 1000 and listed == sorted(listed) and listed[-1] == last
        checked.append((entries, report))

    first = checked[0][1]["breaches"]
    assert [it["offset"] for it in first] == [0] * 500 + [11] * 500
    return checked


def check_marks(token, key):
    """Compares rebuilds that have the most marked values, gaps and groups with gaps, and the deepest."""
    def stamps(count, stamp):
        return b"".join(record(b"V", i % 15_000, stamp) for i in range(count))

    def deep(entries):
        for _ in range(15):
            entries = groups(0, entries)
        return entries

    many = values(range(15_000), varies=True)
    flat, grouped, nested = MAX_BLOB // (HEADER + 1), MAX_BLOB // (2 * HEADER + 2), MAX_BLOB // (HEADER + 2) - 15
    spaced = MAX_BLOB // (HEADER + 2)
    for version, (entries, build, varied) in enumerate([
        (many, lambda stamp: stamps(flat, stamp), flat),
        (many, lambda stamp: (stamps(1, stamp) + b"\0") * spaced, spaced),
        (groups(1, many), lambda stamp: record(b"G", 1, stamps(1, stamp) + b"\0") * grouped, 2 * grouped),
        (deep(many), lambda stamp: in_groups(15, (stamps(1, stamp) + b"\0") * nested), nested + 15),
    ]):
        send_layout(token, f"marked-{version}", entries)
        before, after = [upload(key, padded(build(stamp)), f"marked-{version}", "big")["build"] for stamp in [b"a", b"b"]]
        comparison = json.loads(call(f"/builds/{before['id']}/compare/{after['id']}", token))
        totals = comparison["totals"]
        assert totals["varied"] == sum(totals.values()) == varied and comparison["change"] == "varied"


server = start()
try:
    token = post("/login", None, LOGIN)["token"]
    key = post("/keys", token, {"label": "ci", "password": LOGIN["password"]})["key"]
    saved = []
    for blob, records, faults in cases():
        report = upload(key, blob)
        assert count_records(report["tree"], 0, MAX_BLOB) == records
        assert len(report["faults"]) == faults and report["build"]["ok"] == (faults == 0)
        saved.append((f"/builds/{report['build']['id']}", blob, records, report))

    # Several machines send the blob with the largest report at once.
    _, worst, _, worst_report = saved[4]
    with concurrent.futures.ThreadPoolExecutor(4) as pool:
        for report in pool.map(lambda i: upload(key, worst, f"2.{i}"), range(4)):
            assert report["faults"] == worst_report["faults"]

    checked = check_layouts(token, key)
    check_marks(token, key)
    server.kill()
    server.wait()

    # A new admin removes the first, and then reads everything back.
    server = start(NEW_LOGIN)
    first = json.loads(call("/engineers", token))["engineers"][0]
    token = post("/login", None, NEW_LOGIN)["token"]
    call(f"/engineers/{first['id']}", token, method="DELETE")
    assert [it["name"] for it in json.loads(call("/engineers", token))["engineers"]] == [NEW_LOGIN["name"]]
    for i, (path, blob, records, report) in enumerate(saved):
        assert json.loads(call(path, token)) == report and call(f"{path}/blob", token) == blob
        _, _, other_records, other = saved[i - 1]
        totals = json.loads(call(f"{path}/compare/{other['build']['id']}", token))["totals"]
        assert sum(totals.values()) - totals["added"] == records
        assert sum(totals.values()) - totals["removed"] == other_records

    for i, (entries, report) in enumerate(checked):
        path = f"/builds/{report['build']['id']}"
        assert json.loads(call(f"/layouts?board=big&layout_version={i}", token))["records"] == entries
        assert json.loads(call(path, token)) == report
        comparison = json.loads(call(f"{path}/compare/{checked[i - 1][1]['build']['id']}", token))
        assert comparison["before"] == report["build"]

    server.terminate()
    assert server.wait(30) == 0, "the server didn't stop cleanly"
finally:
    server.kill()
