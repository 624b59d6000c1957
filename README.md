# Firmware Table Inspector

An HTTP service that checks boot configuration blobs before they're flashed. Upload a blob with its
board name and layout version, and you get its tree of records, each with its offset, and every
fault. If the board has a layout, you also get the records' names, and each breach of that layout.
The service keeps each blob and its report, and compares two builds of a board record by record.

## Running it

    stet build
    ADMIN_NAME=admin ADMIN_PASSWORD='a long password' tmp/main

It listens on `HOST` (127.0.0.1) and `PORT` (8080), and keeps its data in the folder `DATA` (data).
A start with an `ADMIN_NAME` that hasn't been used adds an admin. If you deploy it, set `HOSTS` to the
names that it's called by.

A build with the longest labels takes about 1.3 KB of memory, and a report can take several times as
much of the disk as its blob. Once either is full, uploads get 507.

In another shell, make two blobs, the second with a stale checksum. Then log in, upload them and
compare them:

    python3 - <<'END'
    import struct, zlib
    def record(kind, tag, payload):
        head = struct.pack("<cHI", kind, tag, len(payload))
        return head + struct.pack("<I", zlib.crc32(head + bytes(4) + payload)) + payload
    blob = record(b"G", 1, record(b"V", 2, b"console=ttyS0") + record(b"V", 3, b"quiet"))
    open("good.bin", "wb").write(blob)
    open("stale.bin", "wb").write(blob.replace(b"ttyS0", b"ttyS1"))
    END

    URL=http://127.0.0.1:8080
    get() { python3 -c "import json, sys; print(json.load(open('$1'))$2)"; }
    curl -s $URL/login --json '{"name": "admin", "password": "a long password"}' > login.json
    AUTH="Authorization: Bearer $(get login.json '["token"]')"

    for name in good stale; do
      curl -s $URL/builds -H "$AUTH" -F board=falcon -F layout_version=1 -F blob=@$name.bin > $name.json
    done
    cat stale.json
    curl -s -H "$AUTH" \
      $URL/builds/$(get good.json '["build"]["id"]')/compare/$(get stale.json '["build"]["id"]')

**A faulty blob is saved too, and gets 201.** So flash only if `build.ok` is true in the reply.

## Layouts

A layout says what one version of a board's blobs must hold. To go on from the example above, say
that `falcon` needs a MAC address, and upload `good.bin` again:

    curl -s $URL/layouts -H "$AUTH" --json '{"board": "falcon", "layout_version": "1", "records": [
      {"tag": 1, "name": "boot", "type": "group", "records": [
        {"tag": 2, "name": "console", "type": "value", "min_length": 1, "max_length": 16},
        {"tag": 3, "name": "flag", "type": "value", "min_count": 0, "max_count": 2}]},
      {"tag": 9, "name": "mac", "type": "value", "min_length": 6, "max_length": 6}]}'

    curl -s $URL/builds -H "$AUTH" -F board=falcon -F layout_version=1 -F blob=@good.bin > checked.json
    get checked.json '["build"]["ok"]'
    get checked.json '["breaches"][0]["message"]'
    get checked.json '["tree"][0]["children"][0]["name"]'

The last three lines print:

    False
    There are too few of mac: 0 found, but its min_count is 1.
    console

| An entry's field | Meaning |
|-|-|
| `tag`, `name` | No two siblings may share either. A name is spelled like a board's |
| `type` | `value` or `group` |
| `min_count`, `max_count` | How many records one parent has with this tag. Each is 1 if it's left out |
| `min_length`, `max_length` | For a value, optional bounds on its payload's length |
| `varies` | For a value, whether it's expected to differ from build to build. It's false if it's left out |
| `records` | For a group, its own entries. They nest 16 deep at most |

An unknown field, a field of the other type, a negative number or a minimum above its maximum gets
400, and the reply's `field` says where it is.

Each change to a layout is a new `revision`, counting from 1 for that board and version. An upload is
checked against the newest, and its build keeps that one as `layout_revision`. So sending a blob again
after its layout has changed gives a new build, and the earlier one stays as it was.

**A board with no layouts is unchecked,** and its builds' `layout_revision` is null. A mistyped board
is one of those, so have a script that flashes look at that too. Once a board has a layout, an upload
under a version that has none gets 409 `no_layout`, and isn't saved.

Records may come in any order, and padding is ignored. A rejected record counts as absent, but one
with a stale checksum is still checked. A record gets the first of the first four breaches that fits,
and its children then go unchecked.

| Breach | Meaning |
|-|-|
| `unexpected` | Its tag has no entry there |
| `too_many` | At least `max_count` siblings with its tag came before it |
| `wrong_type` | It's a value where the entry has a group, or the other way round |
| `wrong_length` | Its payload is shorter than `min_length` or longer than `max_length` |
| `missing` | A parent has fewer than `min_count` records with the entry's tag, whatever their own breaches. The offset is the parent's, or 0 at the top level |

Each of a report's `breaches` has an `offset`, its name as `breach`, a `path` of tags from the top, and
a `message`. They go by offset, then by path, tag by tag and shorter first, and then by name. Only the
first 1,000 are listed, but a build's `breach_count` counts them all. A build is `ok` if it has no
faults and no breaches.

## Marking a timestamp

A value that differs in every build, such as a timestamp, would make every rebuild compare as
`changed`. So give its entry `"varies": true`. To go on with the same shell, mark the time in a layout
for `owl`, and compare two builds that differ only in that:

    python3 - <<'END'
    import struct, zlib
    def record(kind, tag, payload):
        head = struct.pack("<cHI", kind, tag, len(payload))
        return head + struct.pack("<I", zlib.crc32(head + bytes(4) + payload)) + payload
    for name, time in [("release", b"0900"), ("rebuild", b"1000")]:
        open(name + ".bin", "wb").write(record(b"G", 1, record(b"V", 2, b"ttyS0") + record(b"V", 5, time)))
    END

    curl -s $URL/layouts -H "$AUTH" --json '{"board": "owl", "layout_version": "1", "records": [
      {"tag": 1, "name": "boot", "type": "group", "records": [
        {"tag": 2, "name": "console", "type": "value"},
        {"tag": 5, "name": "time", "type": "value", "varies": true}]}]}'

    for name in release rebuild; do
      curl -s $URL/builds -H "$AUTH" -F board=owl -F layout_version=1 -F blob=@$name.bin > $name.json
    done
    curl -s -H "$AUTH" > compared.json \
      $URL/builds/$(get release.json '["build"]["id"]')/compare/$(get rebuild.json '["build"]["id"]')
    get compared.json '["change"]'
    get compared.json '["totals"]'

`time` and `boot` have varied, and so has the whole blob, so the last two lines print:

    varied
    {'added': 0, 'removed': 0, 'changed': 0, 'moved': 0, 'same': 1, 'varied': 2}

The marks that count are those of the revision that the *later* build was checked against. So upload
the rebuild after you've marked the layout, and put it second. A marked value is still checked against
its entry, and is still `added` or `removed` if only one build has it.

A group is `varied` only if marked values account for all that differs in it. It stays `changed` if
another record in it has changed, or their order, or its gaps, or if its checksum differs and is stale
in either build.

**A script should go by `change` and `after.ok`.** Take a build as a rebuild of your release only if
`change` is `same` or `varied`, and `after.ok` is true, since a timestamp with a stale checksum is
`varied` too. Don't go by `totals`, which can't show other padding or another order at the top level.

| `change` | The two blobs, as wholes |
|-|-|
| `same` | Are identical |
| `varied` | Differ on account of marked values alone. A record has varied, none was added, removed or changed, the records and gaps are in the same order, and each gap has the same bytes |
| `changed` | Differ in any other way |

### Builds from an earlier release

A report that was saved before the server had `change` doesn't say what bytes the gaps at its top level
have. If there are any, its comparisons give `changed` in place of `varied`. One from before `varies`
doesn't say that of its groups' gaps either, so a group with a gap in it stays `changed` too.

Such a build needs a new report. Sending its blob again under the same revision only returns the same
build, so use another version:

1. Read the marked layout by `GET /layouts`, and send its `records` to `POST /layouts` for the same
   board, under a `layout_version` that you don't use, such as `1-again`.
2. Download the build's blob, and upload it for that board under that version.
3. Compare with the new build in place of the old one. Rebuilds keep their usual version.

The new build is then the board's newest, so mind any script that fetches that one.

## Backups

Everything is in the folder `DATA`. Stop the server, by Ctrl-C or SIGTERM, and start it again after
any of these commands. To take a backup, which you should keep on another machine:

    (umask 077 && tar -czf backup.tar.gz data)

Each download first checks the whole blob, even if it's resumed, and gets 503 if the disk has damaged
or lost it. Uploading that blob again doesn't repair it. This does, and keeps what was saved since:

    tar -xzf backup.tar.gz data/blobs

To restore everything:

    mv data data.old && tar -xzf backup.tar.gz

That undoes all that happened after the backup, so remove again any account or key that you had
removed. Take a backup before each upgrade too, since an earlier release may refuse the data once a
later one has saved a layout, a build or an admin.

The log warns that the server knows of no backup, and points to a guide that this kit leaves out. It
can't see these backups, so set `BACKUP_SENT=none` to end the warning.

## Taking a server back

If an admin's account is stolen, or an admin leaves and keeps the password:

1. Start the server again on the same `DATA`, with a name that nobody has had. If the name is taken
   or the password is too weak, the log has a warning and nobody is added, so try another.

       ADMIN_NAME=bob ADMIN_PASSWORD='another long password' tmp/main

2. Log in as the new admin, find the earlier one's id, and remove them. Do it right away, since they
   keep all their rights until then. With `URL` and `get` as above:

       curl -s $URL/login --json '{"name": "bob", "password": "another long password"}' > login.json
       AUTH="Authorization: Bearer $(get login.json '["token"]')"
       curl -s -H "$AUTH" $URL/engineers
       curl -s -H "$AUTH" -X DELETE $URL/engineers/THEIR_ID

3. Look through `GET /engineers` again, since the engineers that they added stay, and each can read
   every blob. Remove any that you don't know. A familiar name isn't enough: the old admin chose its
   first password, and could have removed someone and added the name again. Unless that person can
   log in with a password that they chose themselves, remove them and add them again.
4. Look through `GET /keys`, since their keys still upload. Those have the old admin's id as
   `creator`. Revoke any that you don't know by `DELETE /keys/:id`. They may have kept a copy of the
   others, so give each machine a new key, and then revoke its old one.
5. Read each layout that you use by `GET /layouts`, since they could have loosened it, or marked a
   value with `varies`. Send the right one again if they did, and then upload again any blob that was
   checked against theirs.

Every build, blob, report and revision stays as it was, including any that they sent. Starting with
their name again doesn't bring them back.

Admins who were added by a release that couldn't remove them count as earlier than all others, and
among themselves go by the server's clock when each was added. Such a release won't start on the data
once this one has added an admin.

## The blob format

A blob is a run of records. Bytes of 0x00 or 0xff before, between or after them are padding. A
record's numbers are little-endian.

| Offset | Bytes | Field |
|-|-|-|
| 0 | 1 | Type: `V` for a value, whose payload is opaque, or `G` for a group, whose payload is more records and padding |
| 1 | 2 | Tag |
| 3 | 4 | The payload's length |
| 7 | 4 | CRC-32 (as in zlib) of the whole record, with zeros in these four bytes |
| 11 | length | Payload |

No checksum covers the top level itself, so a whole record that's erased or cut off there isn't a
fault. To have that caught, give the board a layout, or put everything in one group.

| Fault | Meaning |
|-|-|
| `checksum_mismatch` | The checksum isn't that of the record's bytes. Its children are still read |
| `overrun` | The length runs past the end of the parent, which at the top level is the blob |
| `short_header` | The header itself runs past that end |
| `unknown_type` | A byte is neither a record's type nor padding |
| `too_deep` | The record is nested more than 32 deep |
| `no_records` | The blob has no record that could be read |

The middle four reject the record. The rest of its parent is then a gap, and the walk goes on after
the parent.

## Routes

Send a session's token or a machine's key as `Authorization: Bearer …`. Other bodies than the
upload are JSON. An admin is also an engineer.

| Route | Who | What |
|-|-|-|
| `POST /builds` | engineer, key | Takes a multipart form with `board`, `layout_version` and the file `blob`, of at most 1 MiB. Returns the report |
| `GET /builds` | engineer | Lists builds, newest first. It takes `board`, `limit` (50, up to 200) and `from`, which is the previous page's `next` |
| `GET /builds/:id` | engineer | The report: `build`, `faults`, `breaches` and `tree` |
| `GET /builds/:id/blob` | engineer | The blob, as it was sent |
| `GET /builds/:id/compare/:later_id` | engineer | `before`, `after`, `identical`, `change`, `totals` and `records` |
| `POST /layouts` | engineer | Takes `board`, `layout_version` and `records`, in at most 1 MiB, and returns them with their `revision`. It's 201 for a new one, or 200 if it's the newest again |
| `GET /layouts` | engineer | Takes `board` and `layout_version`, and returns the newest revision, or the one that `revision` names |
| `POST /login` | anyone | Takes `name` and `password`, and returns a `token` |
| `POST /logout` | engineer | Ends the session |
| `POST /password` | engineer | Takes `old_password` and `new_password`, and returns a new `token` |
| `GET /engineers` | engineer | Lists ids and names |
| `POST /engineers`, `DELETE /engineers/:id` | admin | Adds one, from `name` and `password`, or removes one. An admin can be removed only by one who was added later |
| `POST /keys` | admin | Takes a `label` and the admin's `password`, and shows the new `key` once |
| `GET /keys`, `DELETE /keys/:id` | admin | Lists the keys, or revokes one |
| `GET /healthz` | anyone | Whether the server is up |

`GET /builds` and `GET /layouts` give 400 for an empty `board`, or for any parameter that they don't
take, and the reply's `field` names it. To list every board's builds, leave `board` out.

The last page's `next` is null, so stop there. A `from` that no page of that list could have given gets
400, with `field` `from`, and an empty one gives the first page. A `next` still works after more uploads,
or a restart.

Each node of a `tree` has an `offset` from the start of the blob, a `size` that includes its header,
and a `type`: `value`, `group`, `gap`, or `trailing` for a gap after the blob's last record. A gap's
`reason` is `padding` or a fault. A record has a `name` if its path is in the build's layout.

In a comparison, each record is `added`, `removed`, `changed`, `varied` (different only on account of
marked values), `moved` (the same bytes at another offset) or `same`, and `totals` has a count of each.
Among siblings, the nth record with a tag is paired with the nth with that tag in the other build.
`identical` says whether the whole blobs are equal, gaps and marked values and all, and the comparison's
own `change` says how they differ. `totals` takes no notice of gaps at the top level.
An entry's `name` is from the later build's layout, or from the earlier's if the record was removed.

## What's proved, and what's tested

The proofs take the word of Stet's libraries for CRC-32, SHA-256, JSON, forms and the store.

They don't follow a request all the way in, or a reply all the way out. So these are only tested:
- That a build is saved with the board, the version, the blob and the report of the upload that made
  it, and that a revision has the entries that were sent.
- That a route acts on the builds that you name, in the order that you name them, and that its reply
  reaches you.

**The inspection.** Proved for every blob:
- A child whose length runs past its parent's end is rejected, and nothing from there to that end is
  read as a record. A record is rejected only for a defect that it really has.
- Each record's checksum and SHA-256 cover exactly its own bytes. A group also keeps a hash of its
  gaps, which covers exactly their bytes, and so does the top level.
- Every mismatch and every rejected record is reported with its offset, and no fault is made up.
  Each is listed once, and they come by offset.
- Every byte belongs to exactly one record or gap. A group's payload counts as its children's.
- A blob has no faults if, and only if, it's well formed and has a record.
- The walk always ends, and never panics.

The compiler checks that the inspection can read nothing but the blob, so the same blob always gives
the same tree and faults. Names are added to the tree as it's sent.

**Layouts.** Proved for every tree and every layout:
- The check finds no breach if, and only if, every record has an entry with its type and length, and
  every entry has as many records as it allows, at every level.
- It counts the breaches exactly, and lists that many, up to 1,000.

The count takes no notice of `varies`, so a mark never changes whether a build is `ok`. These are only
tested:
- Which breaches are listed, their names, offsets, paths and order, and that a mark changes none of that.
- Which layouts are refused, and when one is a repeat.

**Comparisons.** Proved for every two blobs, faulty ones too, and every layout:
- Each record of either blob, at any depth, is in exactly one entry, and none is made up. A rejected
  record counts as absent.
- Siblings are paired as described above. They're listed in the later build's order, and then come
  those that were removed, in the earlier build's.
- A pair is `changed` or `varied` if, and only if, the two records' bytes have different SHA-256s.
  Otherwise it's `same` or `moved`, by their offsets.
- Two values that differ are `varied` if, and only if, their entry is marked. A value and a group
  never are.
- Two groups that differ are `varied` if, and only if, all of this is true:
  - A child has varied, and none was added, removed or changed.
  - Their tags and gaps are in the same order, and the gaps have the same sizes and hash.
  - Their checksums are equal, or both right.
- Two blobs that differ are `varied` if, and only if, the first two of those are true of their top
  levels, and neither has a gap there whose hash wasn't saved. So their gaps there always have the same
  SHA-256, however old the reports are.
- If the layout marks nothing, nothing is `varied`.

It's only tested that nothing else can differ in a `varied` group or blob. The tests empty the marked
values, and compare the bytes that are left.

**Replies.** Proved of the JSON, whenever one of these is sent:
- An upload's reply shows the tree and the faults of the file that was sent. `build.ok` is true if, and
  only if, that file is well formed and has a record, and the reply's `breach_count` is 0. This rests
  on a check of every report that's sent, which gives 500 if its count of faults isn't its build's.
- A report that's read back is the saved one, with its breaches, and its own revision's names.
- Either way, no fault or node is left out or altered as it's sent. A gap is `trailing` if, and only if,
  it's at the top level and no record follows it.
- A comparison is of the two saved trees, by the marks of the later build's revision. It has every
  entry, named as described above, and its `totals` count them. `identical` says whether the blobs'
  saved SHA-256s match. `change` is `same` if they do, and otherwise `varied` or `changed` as above.
- A report that's read back, and a comparison, show each build's saved `layout_revision` and counts of
  faults and breaches. `ok` is true if, and only if, both counts are 0.

**That an upload's reply has the right `breach_count` is only tested,** and so are its breaches, names and
`layout_revision`. So in that reply, `ok` is proved to catch every fault, but not every breach.

Downloads, the replies about layouts, each `message` and the JSON's field names are only tested too.

**Lists.** It's proved that a page that's made for a board has only that board's builds. These are only
tested:
- That the board is the one in the query, and which queries and which `from`s are refused.
- That following `next` gives each of the list's builds once, newest first.

**Saved builds.** Proved for every route, and also checked on every write:
- A saved build, report or revision is never changed or removed.
- A build is saved with its report, and has that report's count of faults. The report lists as many
  breaches as the build counts, up to 1,000.
- A new build has the newest revision for its board and version, and is unchecked only if its board
  has no layouts.

It's also proved that a saved build has no breaches if, and only if, it's unchecked or its saved tree
follows its revision. An upload that repeats a build is checked again, and gets 500 if the count differs.

**Access.** It's proved that every route but `POST /login` and `GET /healthz` needs a caller who has
signed in. Signing in, and which routes an engineer, an admin and a key may use, are only tested. So
is that a guest or a key can't tell that a build exists, except by uploading the same one.

**Admins.** It's proved that the saved order puts a new admin after everyone else, whatever the clock
says, and never changes a place that it has given. No admin comes before themselves, or both before and
after another. The proofs about saved builds and reports also cover replacing an admin. These are only
tested:
- That a start adds its admin to that order, and that a removal goes by it, so the newest admin stays.
  The tests include crashes, admins who act at once, and admins from before there was an order.
- That a removed admin's sessions, password and unfinished requests stop working, and that the blobs,
  engineers and keys stay.

**Also only tested:**
- That a valid upload is accepted, and that a form that's cut short or repeats a field is refused.
- That an accepted build or revision survives crashes, power losses and a full disk, and that a retry
  doesn't save it twice.
- That a damaged blob's download gets 503, wherever the damage is and wherever it resumes.
- That checks, comparisons and replies finish without a panic, even for the largest blobs and layouts,
  which test/largest.py sends through the built server. It allows each check 10 seconds.
- That builds from the release before layouts open as unchecked, by test/before_layouts.py.
- That layouts and builds from the release before `varies` open and compare, by test/before_marks.py.
- That builds from the release before `change` compare as described above, that the way around that
  works, and that its `next` still does, by test/before_change.py.
- That a key is refused at its quota, which the test makes small, and that other keys aren't.

The limit of 1,000 keys is left to Stet's libraries, and isn't tested here.
