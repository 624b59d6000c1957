#!/usr/bin/env python3
"""Backs up and restores the built server's data, by the commands in README.md."""
import pathlib
import subprocess

from harness import Client, log_in, path_of, record, running_server

ADMIN = ("admin", "a long password")
EARLY, LATE = record(b"V", 1, b"before the backup"), record(b"V", 1, b"after it")

with running_server(ADMIN):
    admin = log_in(*ADMIN)
    layout = admin.send_layout([{"tag": 1, "name": "note", "type": "value"}], "falcon").json()
    key = admin.post("/keys", {"label": "ci", "password": ADMIN[1]}).json()
    early = admin.upload(EARLY, "falcon").json()

subprocess.run("(umask 077 && tar -czf backup.tar.gz data)", shell=True, check=True)

with running_server():
    late = admin.upload(LATE, "falcon").json()
    admin.call("DELETE", f"/keys/{key['id']}")

# Putting back just the blobs repairs a damaged one, and keeps what was saved since.
[file] = [it for it in pathlib.Path("data/blobs").iterdir() if it.is_file() and it.read_bytes().startswith(EARLY)]
file.write_bytes(b"damaged")
subprocess.run("tar -xzf backup.tar.gz data/blobs", shell=True, check=True)

with running_server():
    for report, blob in [(early, EARLY), (late, LATE)]:
        assert admin.get(f"{path_of(report)}/blob").body == blob

# Putting back everything loses what was saved since, including that the key was revoked.
subprocess.run("mv data data.old && tar -xzf backup.tar.gz", shell=True, check=True)

with running_server():
    admin = log_in(*ADMIN)
    assert admin.get("/builds").json()["builds"] == [early["build"]]
    assert admin.get(path_of(early)).json() == early and admin.get(f"{path_of(early)}/blob").body == EARLY
    assert admin.get("/layouts?board=falcon&layout_version=1").json() == layout
    assert Client(key["key"]).upload(LATE, "falcon").status == 201
