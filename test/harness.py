"""What the scripts share: blobs, the built server and a client. It has no #!, so it isn't run itself."""
import contextlib
import json
import os
import pathlib
import struct
import subprocess
import tarfile
import time
import typing
import urllib.request
import zlib


def record(kind, tag, payload=b"", damage=0):
    """Uses Python's own struct and zlib. `damage` has the bits to flip in the checksum."""
    head = struct.pack("<cHI", kind, tag, len(payload))
    return head + struct.pack("<I", zlib.crc32(head + bytes(4) + payload) ^ damage) + payload


def unpack(name):
    """Unpacks an archive that's beside the scripts, into the empty folder that a script starts in."""
    with tarfile.open(pathlib.Path(__file__).with_name(name)) as archive:
        archive.extractall()


@contextlib.contextmanager
def running_server(admin=None, ends_by_kill=False):
    """Runs the server on the folder `data`. `admin` is a name and a password to start it with."""
    settings = {"DATA": "data"}
    if admin:
        settings["ADMIN_NAME"], settings["ADMIN_PASSWORD"] = admin
    server = subprocess.Popen([os.environ["PROGRAM"]], env=os.environ | settings, stdout=subprocess.PIPE)
    try:
        assert server.stdout.readline(), "the server didn't start"
        yield
        if not ends_by_kill:
            server.terminate()
            assert server.wait(30) == 0, "the server didn't stop cleanly"
    finally:
        server.kill()
        server.wait()


class Reply(typing.NamedTuple):
    status: int
    body: bytes

    def json(self):
        return json.loads(self.body)


class Client:
    """Each method returns a Reply, and raises an error if its status is 400 or more."""

    def __init__(self, token=None):
        self.headers = {"authorization": f"Bearer {token}"} if token else {}

    def call(self, method, path, body=None, content_type="application/json"):
        headers = self.headers | ({"content-type": content_type} if body else {})
        request = urllib.request.Request(os.environ["URL"] + path, body, headers, method=method)
        began = time.monotonic()
        with urllib.request.urlopen(request, timeout=60) as response:
            reply = Reply(response.status, response.read())
        print(f"{method} {path}: {len(reply.body)} bytes in {time.monotonic() - began:.2f} s")
        return reply

    def get(self, path):
        return self.call("GET", path)

    def post(self, path, fields):
        return self.call("POST", path, json.dumps(fields).encode())

    def send_layout(self, records, board, version="1"):
        return self.post("/layouts", {"board": board, "layout_version": version, "records": records})

    def upload(self, blob, board, version="1"):
        part = b"--form-boundary\r\ncontent-disposition: form-data; name="
        body = b"".join([
            part, b'"board"\r\n\r\n', board.encode(), b"\r\n",
            part, b'"layout_version"\r\n\r\n', version.encode(), b"\r\n",
            part, b'"blob"; filename="boot.bin"\r\n\r\n', blob, b"\r\n--form-boundary--\r\n",
        ])
        return self.call("POST", "/builds", body, "multipart/form-data; boundary=form-boundary")

    def compare(self, before, after):
        """Takes the two builds' reports."""
        return self.get(f"{path_of(before)}/compare/{after['build']['id']}")


def path_of(report):
    return f"/builds/{report['build']['id']}"


def log_in(name, password):
    return Client(Client().post("/login", {"name": name, "password": password}).json()["token"])
