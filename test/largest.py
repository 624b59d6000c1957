#!/usr/bin/env python3
"""Sends the largest and costliest blobs and layouts through the built server, and kills it."""
import concurrent.futures
import json
import time

from harness import Client, log_in, path_of, record, running_server

MAX_BLOB = 1 << 20
MAX_LAYOUT = 1 << 20
HEADER = 11
ADMIN = ("admin", "a long password")
NEW_ADMIN = ("new admin", "another long password")


def in_groups(levels, payload):
    for _ in range(levels):
        payload = record(b"G", 0, payload)
    return payload


def padded(blob):
    return blob + b"\xff" * (MAX_BLOB - len(blob))


def count_records(nodes, start, end):
    """Also checks that the nodes cover the bytes from start to end, each once."""
    count = 0
    for node in nodes:
        assert node["offset"] == start and node["size"] > 0
        start += node["size"]
        count += "tag" in node
        if "children" in node:
            count += count_records(node["children"], node["offset"] + HEADER, start)
    assert start == end
    return count


def cases():
    """Returns each blob with the number of records and of faults that it has."""
    most = MAX_BLOB // HEADER
    deep = (MAX_BLOB - 31 * HEADER) // (HEADER + 1)
    junk = MAX_BLOB // (HEADER + 1)
    return [
        (record(b"V", 1, b"x" * (MAX_BLOB - HEADER)), 1, 0),
        (padded(record(b"V", 7) * most), most, 0),
        (padded(b"".join(record(b"V", i % 65536, damage=1) for i in range(most))), most, most),
        (padded(in_groups(31, (record(b"V", 1, damage=1) + b"\0") * deep)), deep + 31, deep),
        (padded(record(b"G", 2, b"?", damage=1) * junk), junk, 2 * junk),
        (padded(in_groups(1000, b"x" * (MAX_BLOB - 1000 * HEADER))), 32, 1),
        (padded(b""), 0, 1),
    ]


def values(tags, **fields):
    return [{"tag": tag, "name": f"v{tag}", "type": "value", **fields} for tag in tags]


def groups(tag, entries, name="g"):
    return [{"tag": tag, "name": name, "type": "group", "max_count": 100_000, "records": entries}]


def send_largest_layout(admin, version, entries):
    """Pads the body to the largest size that's allowed."""
    fields = {"board": "big", "layout_version": version, "records": entries}
    body = json.dumps(fields, separators=(",", ":")).encode().ljust(MAX_LAYOUT)
    assert admin.call("POST", "/layouts", body).json() == fields | {"revision": 1}


def layout_cases():
    """Returns each layout and blob, with the count of breaches and the last one that's listed."""
    most = MAX_BLOB // HEADER
    empty_groups = padded(record(b"G", 1) * most)

    def deep_junk(tag):
        """Has the longest names and paths, and the most faults."""
        count = (MAX_BLOB - 14 * HEADER) // (HEADER + 1)
        entries = groups(tag, values([5]), "n" * 100)
        for _ in range(14):
            entries = groups(0, entries, "n" * 100)
        blob = padded(in_groups(14, record(b"G", tag, b"?", damage=1) * count))
        return entries, blob, count, (14 * HEADER + 999 * (HEADER + 1), [0] * 14 + [tag, 5])

    return [
        (groups(1, values(range(1, 501))), record(b"G", 1) * 95_000, 47_500_000, (11, [1, 500])),
        (groups(1, values(range(23_000, 0, -1))), empty_groups, most * 23_000, (0, [1, 1000])),
        # Each group lacks just one entry of many, so it takes 1,000 groups to fill the list.
        (groups(1, values(range(1, 17_000), min_count=0) + values([0])), empty_groups, most, (999 * HEADER, [1, 0])),
        (values(range(23_000)), padded(b"".join(record(b"V", i % 65536) for i in range(most))),
         most - 23_000, (23_999 * HEADER, [23_999])),
        deep_junk(1),
        deep_junk(2),
    ]


def check_layouts(admin, machine):
    """Returns each layout and its build's report."""
    checked = []
    for version, (entries, blob, count, last) in enumerate(layout_cases()):
        send_largest_layout(admin, str(version), entries)
        began = time.monotonic()
        report = machine.upload(blob, "big", str(version)).json()
        assert time.monotonic() - began < 10
        assert report["build"]["breach_count"] == count and not report["build"]["ok"]
        listed = [(it["offset"], it["path"]) for it in report["breaches"]]
        assert len(listed) == 1000 and listed == sorted(listed) and listed[-1] == last
        checked.append((entries, report))

    first = checked[0][1]["breaches"]
    assert [it["offset"] for it in first] == [0] * 500 + [11] * 500
    return checked


def check_marks(admin, machine):
    """Compares rebuilds that have the most marked values, gaps and groups with gaps, and the deepest."""
    def stamps(count, stamp):
        return b"".join(record(b"V", i % 15_000, stamp) for i in range(count))

    def deep(entries):
        for _ in range(15):
            entries = groups(0, entries)
        return entries

    many = values(range(15_000), varies=True)
    flat, grouped, nested = MAX_BLOB // (HEADER + 1), MAX_BLOB // (2 * HEADER + 2), MAX_BLOB // (HEADER + 2) - 15
    spaced = MAX_BLOB // (HEADER + 2)
    for version, (entries, build, varied) in enumerate([
        (many, lambda stamp: stamps(flat, stamp), flat),
        (many, lambda stamp: (stamps(1, stamp) + b"\0") * spaced, spaced),
        (groups(1, many), lambda stamp: record(b"G", 1, stamps(1, stamp) + b"\0") * grouped, 2 * grouped),
        (deep(many), lambda stamp: in_groups(15, (stamps(1, stamp) + b"\0") * nested), nested + 15),
    ]):
        send_largest_layout(admin, f"marked-{version}", entries)
        before, after = [machine.upload(padded(build(it)), "big", f"marked-{version}").json() for it in [b"a", b"b"]]
        comparison = admin.compare(before, after).json()
        totals = comparison["totals"]
        assert totals["varied"] == sum(totals.values()) == varied and comparison["change"] == "varied"


with running_server(ADMIN, ends_by_kill=True):
    admin = log_in(*ADMIN)
    machine = Client(admin.post("/keys", {"label": "ci", "password": ADMIN[1]}).json()["key"])
    saved = []
    for blob, records, faults in cases():
        report = machine.upload(blob, "falcon").json()
        assert count_records(report["tree"], 0, MAX_BLOB) == records
        assert len(report["faults"]) == faults and report["build"]["ok"] == (faults == 0)
        saved.append((blob, records, report))

    # Several machines send the blob with the largest report at once.
    worst, _, worst_report = saved[4]
    with concurrent.futures.ThreadPoolExecutor(4) as pool:
        for report in pool.map(lambda i: machine.upload(worst, "falcon", f"2.{i}").json(), range(4)):
            assert report["faults"] == worst_report["faults"]

    checked = check_layouts(admin, machine)
    check_marks(admin, machine)

# A new admin removes the first, and then reads everything back.
with running_server(NEW_ADMIN):
    first = admin.get("/engineers").json()["engineers"][0]
    admin = log_in(*NEW_ADMIN)
    admin.call("DELETE", f"/engineers/{first['id']}")
    assert [it["name"] for it in admin.get("/engineers").json()["engineers"]] == [NEW_ADMIN[0]]
    for i, (blob, records, report) in enumerate(saved):
        assert admin.get(path_of(report)).json() == report and admin.get(f"{path_of(report)}/blob").body == blob
        _, other_records, other = saved[i - 1]
        totals = admin.compare(report, other).json()["totals"]
        assert sum(totals.values()) - totals["added"] == records
        assert sum(totals.values()) - totals["removed"] == other_records

    for i, (entries, report) in enumerate(checked):
        assert admin.get(f"/layouts?board=big&layout_version={i}").json()["records"] == entries
        assert admin.get(path_of(report)).json() == report
        assert admin.compare(report, checked[i - 1][1]).json()["before"] == report["build"]
