# Firmware Table Inspector

A boot configuration blob with a bad length or a stale checksum can make a board unbootable. This HTTP
service checks a blob before you flash it. You upload the blob, and get back its tree of records, every
fault in it, and whether it's `ok`. The service keeps each upload as a *build*, and can compare two
builds of a board record by record.

## Deciding whether to flash a blob

Build the server and start it, with a name and a password for its first admin:

```sh
stet build
ADMIN_NAME=admin ADMIN_PASSWORD='a long password' tmp/main
```

Open another shell in an empty folder, and make some blobs to try. You'll need `python3` and `curl`.

```sh
python3 - <<'END'
import struct, zlib
def record(kind, tag, payload):
    head = struct.pack("<cHI", kind, tag, len(payload))
    return head + struct.pack("<I", zlib.crc32(head + bytes(4) + payload)) + payload
def built_at(time):
    return record(b"G", 1, record(b"V", 2, b"ttyS0") + record(b"V", 5, time)) + record(b"V", 9, b"ABCDEF")
open("good.bin", "wb").write(built_at(b"0900"))
open("stale.bin", "wb").write(built_at(b"0900").replace(b"ABCDEF", b"ABCDEX"))
open("cut.bin", "wb").write(built_at(b"0900")[:-17])
open("rebuild.bin", "wb").write(built_at(b"1000"))
END
```

Log in, and upload two of them for the board `falcon`. `get` prints one field of a saved reply.

```sh
URL=http://127.0.0.1:8080
get() { python3 -c "import json; print(json.load(open('$1.json'))$2)"; }
curl -s $URL/login --json '{"name": "admin", "password": "a long password"}' > login.json
AUTH="Authorization: Bearer $(get login '["token"]')"

check() {
  curl -s $URL/builds -H "$AUTH" -F board=falcon -F layout_version=1 -F blob=@$1.bin > $1.json
  if [ "$(get $1 '["build"]["ok"]')" = True ]; then echo "Flash $1.bin."; else echo "Don't flash $1.bin."; fi
}

check good
check stale
get stale '["faults"]'
```

```text
Flash good.bin.
Don't flash stale.bin.
[{'offset': 42, 'fault': 'checksum_mismatch', 'message': "The record's checksum is 0bc1a09e, but its bytes give f1ce9dfd."}]
```

**Flash only if `build.ok` is true.** Don't go by the status, since a faulty blob is saved too, and gets
201. A build machine uploads in the same way, with a key from `POST /keys` in place of the token.

### Catching a missing record

No checksum covers a blob's top level, so `cut.bin`, which has lost its whole last record, has no fault.
To catch that, send a *layout*, which says what one version of a board's blobs must hold. Each way in
which a blob departs from its layout is a *breach*, and a build with a breach isn't `ok`.

```sh
curl -s $URL/layouts -H "$AUTH" > layout.json --json '{"board": "falcon", "layout_version": "1", "records": [
  {"tag": 1, "name": "boot", "type": "group", "records": [
    {"tag": 2, "name": "console", "type": "value", "max_length": 16},
    {"tag": 5, "name": "time", "type": "value", "varies": true}]},
  {"tag": 9, "name": "mac", "type": "value", "min_length": 6, "max_length": 6}]}'

check cut
get cut '["breaches"][0]["message"]'
```

```text
Don't flash cut.bin.
There are too few of mac: 0 found, but its min_count is 1.
```

**A board with no layouts is unchecked,** and its builds' `layout_revision` is null. A mistyped board is
one of those, so a script that flashes should look at that field too.

### Comparing a rebuild with a release

A timestamp differs in every build, so the layout above *marks* `time` with `"varies": true`. Upload a
rebuild, and compare the release with it:

```sh
check rebuild
curl -s -H "$AUTH" $URL/builds/$(get good '["build"]["id"]')/compare/$(get rebuild '["build"]["id"]') > both.json
get both '["change"]'
```

```text
Flash rebuild.bin.
varied
```

`change` is `same` if the blobs are identical, `varied` if they differ on account of marked values
alone, and otherwise `changed`. The marks are those of the second build, so upload the rebuild after
you've sent the layout.

**Accept a rebuild only if `change` is `same` or `varied`, and `after.ok` is true.** A timestamp with a
stale checksum is `varied` too. Don't go by `totals`, which can't show other padding or another order at
the top level.

## What's proved, and what's only tested

A proof holds for every input, while a test tries some. The proofs trust Stet's libraries for CRC-32,
SHA-256, JSON, forms and storage. They also stop short of the network, so it's only tested that a route
acts on the builds that you name, in that order, that it saves what you sent, and that its reply reaches
you.

**Inspecting a blob.** All of this is proved:
- A child whose length runs past its parent's end is rejected, and nothing from there to that end is
  read as a record. A record is rejected only for a defect that it has.
- A record's checksum and SHA-256 cover exactly its own bytes, and the hash of a group's or a blob's
  gaps covers exactly theirs.
- Every mismatch and every rejected record is reported once, by offset, and no fault is made up.
- Every byte belongs to exactly one record or gap.
- A blob has no faults if, and only if, it's well formed and has a record.
- The walk over its records always ends, and never panics.

The compiler checks that an inspection reads nothing but the blob, so the same blob always gives the same
tree and faults.

**Checking a layout.** It's proved that breaches are counted exactly, whatever is marked, and that as
many are listed, up to 1,000. A saved build has none if, and only if, it's unchecked or its tree follows
its layout. It's only tested which breaches are listed and in what order, which layouts are refused, and
when a layout is a repeat.

**Comparing builds.** These are proved, for faulty blobs too:
- Each record of either blob is in exactly one entry, and none is made up. Records are paired and listed
  as the reference below says.
- A pair is `changed` or `varied` if, and only if, its records have different SHA-256s. Otherwise it's
  `same` or `moved`, by their offsets.
- A value, a group or a blob that differs is `varied` if, and only if, it meets the reference's rule for
  that. So nothing is `varied` if nothing is marked, and nor is a blob whose top-level gaps differ.

It's only tested that nothing but marked values can differ in a `varied` group or blob.

**Replies.** It's proved that a report's JSON has every fault and node, unaltered, and that a saved
report's also has its breaches and its own revision's names. A comparison's JSON is proved to be that of
the two saved builds, with every entry, its names, its totals and its `change`. In both, `ok` is true if,
and only if, the build counts no faults and no breaches.

In an upload's reply, `ok` is proved to catch every fault of the file that was sent. That rests on a
check of every reply, which gives 500 if its build and its report disagree on the count. **It's only
tested that `ok` in that reply catches every breach,** and that its breaches, names and `layout_revision`
are right. Downloads, replies about layouts, each `message` and the JSON's field names are only tested too.

**Lists.** It's proved that a page that's made for a board has only that board's builds. It's only tested
that this is the query's board, that bad queries are refused, and that following `next` gives each build
once, newest first.

**Saved data.** These are proved for every route, and also checked on every write:
- A saved build, report or revision is never changed or removed.
- A build is saved with its report, which lists as many faults as the build counts, and as many breaches
  up to 1,000.
- A new build has the newest revision for its board and version, and is unchecked only if its board has
  no layouts.

It's only tested that data survives crashes, power losses and a full disk, that a retry saves nothing
twice, and that a damaged blob gets 503. So are quotas, backups and opening an earlier release's data.

**Access.** It's proved that every route but `POST /login` and `GET /healthz` needs a caller who has
signed in. It's also proved that the saved order of admins puts a new one last, whatever the clock says,
never changes an admin's place, and never has two who each come before the other. It's only tested that
signing in works, that each role keeps to its routes, that starts and removals follow that order, and that
a removed admin is locked out. So is that a guest or a key can't tell that a build exists, except by
uploading the same one.

**Limits.** It's only tested that a valid upload is accepted, that a bad form is refused, and that the
largest blobs and layouts are answered without a panic. The limit of 1,000 keys isn't tested.

## Reference

### Routes

Send a session's token or a machine's key as `Authorization: Bearer …`. Every body but an upload's is
JSON. An admin is also an engineer.

| Route | Who | What |
|-|-|-|
| `POST /builds` | engineer, key | Takes a multipart form with `board`, `layout_version` and the file `blob`, of at most 1 MiB. Returns the report |
| `GET /builds` | engineer | Lists builds, newest first. It takes `board`, `limit` (50, up to 200) and `from`, which is the previous page's `next`. Without `board`, it lists every board's |
| `GET /builds/:id` | engineer | The report: `build`, `faults`, `breaches` and `tree` |
| `GET /builds/:id/blob` | engineer | The blob, as it was sent |
| `GET /builds/:id/compare/:later_id` | engineer | `before`, `after`, `identical`, `change`, `totals` and `records` |
| `POST /layouts` | engineer | Takes `board`, `layout_version` and `records`, in at most 1 MiB, and returns them with their `revision`. It's 201 for a new one, or 200 if it's the newest again |
| `GET /layouts` | engineer | Takes `board` and `layout_version`, and returns the newest revision, or the one that `revision` names |
| `POST /login` | anyone | Takes `name` and `password`, and returns a `token` |
| `POST /logout` | engineer | Ends the session |
| `POST /password` | engineer | Takes `old_password` and `new_password`, and returns a new `token` |
| `GET /engineers` | engineer | Lists ids and names |
| `POST /engineers`, `DELETE /engineers/:id` | admin | Adds one, from `name` and `password`, or removes one. An admin can be removed only by one who was added later |
| `POST /keys` | admin | Takes a `label` and the admin's `password`, and shows the new `key` once |
| `GET /keys`, `DELETE /keys/:id` | admin | Lists the keys, or revokes one |
| `GET /healthz` | anyone | Whether the server is up |

`GET /builds` and `GET /layouts` give 400 for an empty `board`, or a parameter that they don't take, and
the reply's `field` names it. So does a `from` that no page of that list could have given, though an
empty one gives the first page. A `next` outlasts uploads and restarts, and the last page's is null.

### Blobs and faults

A blob is a run of records, whose numbers are little-endian. Bytes of 0x00 or 0xff before, between or
after them are padding.

| Offset | Bytes | Field |
|-|-|-|
| 0 | 1 | Type: `V` for a value, whose payload is opaque, or `G` for a group, whose payload is more records and padding |
| 1 | 2 | Tag |
| 3 | 4 | The payload's length |
| 7 | 4 | CRC-32 (as in zlib) of the whole record, with zeros in these four bytes |
| 11 | length | Payload |

| Fault | Meaning |
|-|-|
| `checksum_mismatch` | The checksum isn't that of the record's bytes. Its children are still read |
| `overrun` | The record is rejected, because its length runs past the end of its parent or of the blob |
| `short_header` | The record is rejected, because its header runs past that end |
| `unknown_type` | The record is rejected, because its first byte is neither a type nor padding |
| `too_deep` | The record is rejected, because it's nested more than 32 deep |
| `no_records` | The blob has no record that could be read |

From a rejected record to the end of its parent is a gap, and the walk goes on after the parent. Layouts
and comparisons count such a record as absent.

Each node of a `tree` has an `offset` in the blob, a `size` that includes its header, and a `type`. That's
`value`, `group`, `gap`, or `trailing` for a gap after the blob's last record. A gap's `reason` is
`padding` or a fault. A record has a `name` if its path is in the build's layout.

### Layouts and breaches

| An entry's field | Meaning |
|-|-|
| `tag`, `name` | No two siblings may share either. A name is spelled like a board's |
| `type` | `value` or `group` |
| `min_count`, `max_count` | How many records one parent has with this tag. Each is 1 if it's left out |
| `min_length`, `max_length` | For a value, optional bounds on its payload's length |
| `varies` | For a value, whether it's expected to differ from build to build. It's false if it's left out |
| `records` | For a group, its own entries. They nest 16 deep at most |

An unknown field, a field of the other type, a negative number or a minimum above its maximum gets 400,
and the reply's `field` says where it is.

Each change to a layout is a new `revision`, counting from 1 for that board and version. An upload is
checked against the newest, which its build keeps as `layout_revision`. Once a board has a layout, an
upload under a version that has none gets 409 `no_layout`, and isn't saved.

Records may come in any order, padding is ignored, and a record with a stale checksum is still checked. A
record gets only the first breach in this table that fits it, and its children then go unchecked.

| Breach | Meaning |
|-|-|
| `unexpected` | Its tag has no entry there |
| `too_many` | At least `max_count` siblings with its tag came before it |
| `wrong_type` | It's a value where the entry has a group, or the other way round |
| `wrong_length` | Its payload is shorter than `min_length` or longer than `max_length` |

An entry is `missing` if a parent has fewer than `min_count` records with its tag, whatever their own
breaches. The offset of that breach is the parent's, or 0 at the top level.

Each breach has an `offset`, its name as `breach`, a `path` of tags from the top, and a `message`. Only
the first 1,000 are listed, but the build's `breach_count` counts them all.

### Comparisons

Among siblings, the nth record with a tag is paired with the nth with that tag in the other build. They're
listed in the later build's order, and then come those that were removed, in the earlier build's. Each is
`added`, `removed`, `changed`, `varied`, `moved` (the same bytes at another offset) or `same`, and `totals`
counts each kind. `identical` says whether the whole blobs are equal.

What differs is `changed`, unless it's `varied` by this rule:
- A value is `varied` if it's a value in both builds, and the later build's revision marks it.
- A blob or a group is `varied` if a record in it has varied, and none was added, removed or changed. Its
  tags and gaps must be in the same order, and both reports must show that its gaps have the same bytes.
  A group's two checksums must also be equal, or both right.

Some reports from earlier releases don't say what bytes their gaps have, so they give `changed` in place
of `varied`. To get a new report, send the same layout under a spare version such as `1-again`, and upload
the blob there. That copy becomes the board's newest build, so mind any script that fetches that one.

## Looking after a server

The server listens on `HOST` (127.0.0.1) and `PORT` (8080), and keeps its data in the folder `DATA`
(data). If you deploy it, set `HOSTS` to the names that it's called by.

### Memory and disk

Each build takes up to about 1.3 KB of memory, and a report can take several times as much of the disk as
its blob. Once either is full, uploads get 507. Many of the densest 1 MiB blobs at once need 1 GB of memory
or more. **Short memory can give 413, 500 or 503 as well as 507,** so a 413 doesn't always mean that the
blob is too large. The limit is `STET_MEMORY`, as in `2G`, or else the container's or the machine's.

### Backups

Everything is in the folder `DATA`. Stop the server, by Ctrl-C or SIGTERM, and start it again after
any of these commands. To take a backup, which you should keep on another machine:

    (umask 077 && tar -czf backup.tar.gz data)

Each download first checks the whole blob, even if it's resumed, and gets 503 if the disk has damaged
or lost it. Uploading that blob again doesn't repair it. This does, and keeps what was saved since:

    tar -xzf backup.tar.gz data/blobs

To restore everything:

    mv data data.old && tar -xzf backup.tar.gz

That undoes all that happened after the backup, so remove again any account or key that you had
removed. Take a backup before each upgrade too, since an earlier release may refuse the data once a
later one has saved a layout, a build or an admin.

The log warns that the server knows of no backup, and points to a guide that this kit leaves out. It
can't see these backups, so set `BACKUP_SENT=none` to end the warning.

### Taking a server back

If an admin's account is stolen, or an admin leaves and keeps the password:

1. Start the server again on the same `DATA`, with an `ADMIN_NAME` that nobody has had and a new
   `ADMIN_PASSWORD`. If the name is taken or the password is too weak, the log warns that nobody was added.
2. Log in as the new admin, find the earlier one's id by `GET /engineers`, and remove them by
   `DELETE /engineers/:id`. Do it right away, since they keep all their rights until then.
3. The engineers that they added stay, and they could have added someone again under a familiar name. So
   remove each engineer who can't log in with a password of their own choosing, and add back those you know.
4. Their keys still upload, and `GET /keys` shows their id as the `creator`. They may have copies of other
   keys too, so give each machine a new key, and then revoke all the old ones.
5. They could have loosened a layout, or marked a value, so read each one by `GET /layouts`. If they did,
   send the right one again, and then upload again any blob that was checked against theirs.
