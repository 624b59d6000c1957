# Reviews

## 2027-01-07, at 26287c3

One small bug. I found no wrong report or comparison, no lost build, and no way in for a stranger.
V(tag, text) is a value and G(tag, …) a group, as in TICKET.md.

### What I tried, on the built server
- 2,500 random layouts with marks, each with two builds, against a Python model of the faults, the
  breaches and the comparison. The builds had padding, stale checksums, cuts and other orders.
- Payloads that resemble a form's boundary, odd file names and labels, odd numbers and repeated
  fields in a layout, 16 and 17 levels, and blobs of 1 MiB and a byte more.
- The densest 1 MiB blobs, under layouts with 23,000 entries or the longest names. The largest reply
  was 48 MB, and each took under 0.5 s. All of 32 such uploads at once were saved.
- One upload 400 times from 40 callers, and six kills during uploads. All 5,422 builds that were
  acknowledged read back the same, and paging listed each once.
- A guest and a key on the engineers' routes, a key revoked during its upload, replacing an admin,
  and a second server on the same data.
- Saved blobs and reports that were damaged or cut short, and data from before `varies`.

I didn't try a full disk, a power loss, a clock that goes back, or the quotas.

### Bug: a damaged blob of over 64 KiB can download with 200, cut short
**Input.** Upload a blob of 131,072 bytes: G(1, V(2, "console=ttyS0")), then 0xff padding, and
V(9, "00100000") as its last 19 bytes. Flip a bit of byte 100,000 of its file in `DATA/blobs`. Then
`GET /builds/:id/blob`.

**The right answer** is 503. README.md and NOTES.md both say that a damaged blob's download gets that.

**What it did.** It answered 200, sent the first 65,536 bytes, and closed the connection. `curl -sf -o`
exits with 18, and leaves those bytes in the file. Uploading that file for a board with no layout gives
`ok` true, though its last record is gone. No damaged byte is sent and `content-length` shows the cut,
so this misleads only a client that goes by the status.

Blobs of 70,000 bytes, 256 KiB and 1 MiB did the same when damaged past their first 64 KiB. Damage at
byte 10, or to a blob of 64 KiB or less, got 503, and so did a file that was cut short.

### For the owner to decide
Each of these is a gap that README.md or NOTES.md names, and that could hurt.
1. **Another order at the top level passes README.md's test of `totals`.** With tag 5 marked,
   G(1, V(5, "0900"), V(2, "x")) and V(9, "") in the other order, with the time "1000", give `varied` 2
   and `moved` 2. So does the time "10:00" in the same order. And if only marked values trade places,
   there isn't even the `moved` that README.md tells of: V(9, ""), V(5, "1"), V(6, "1") against
   V(9, ""), V(6, "2"), V(5, "2"), with 5 and 6 marked, gives `varied` 2 and `same` 1.
2. **So does other padding at the end.** A rebuild that ends in 5,000 bytes of 0x00, where the release
   had 100 of 0xff, gives only `varied` and `same`, and is `ok`. It would overwrite more of the flash.
   This is the second open question in NOTES.md.
3. **Some true rebuilds are still `changed`.** One is a group whose padding makes up for the time's
   length, as from "9:00" and a zero to "10:00" (the first open question). The other is a padded group
   in a release that was uploaded before `varies`, until that release is uploaded again.
4. **A lost blob can't be put back by sending it.** The upload gets 200, as if the blob were kept, and
   only a backup repairs it.
5. **Without a layout, a blob that's cut off between top-level records is `ok`,** as in the bug above.

## 2027-01-07, at 2c90b98

I found no new bug. The code is as it was for the review above, so its bug and its gaps are still open.
I looked at what that review left out.

### What I tried, on the built server
- **A failing disk,** by a limit on file size and by injecting ENOSPC and EIO into writes and syncs.
  Uploads got 507 or 503, and worked again once the fault was gone. After a kill, every acknowledged
  build read back the same, and no refused one was listed.
- **Full memory,** at limits of 96 to 512 MB, with up to 353,000 builds. A key's uploads got 507, and
  every build was listed once. From 128 MB up, a new admin could still take the server back.
- **The real quotas.** A key stored exactly 16,384 blobs of 1 MiB from 8 callers and then got 403, also
  after a kill. Its repeats still got 200. The 1,001st key got 409, and 1,207 engineers were all listed.
- **The data folder.** Five copies made during uploads each opened with all that had been acknowledged.
  Folders linked through `MORE_DATA` worked, and so did putting one blob back from a copy. A start with
  a lost table, or a journal that was cut or damaged, was refused.
- **Damaged builds.** None of 4,604 bit flips, cuts, dropped bytes and erased ranges of one blob was `ok`
  under its marked layout. In a race of 1,000 layouts and 3,000 uploads, each `ok` fitted its revision.
- **Requests.** Resumed downloads, idempotency keys, chunked and slow uploads, forms in .NET's style,
  labels such as `null` and `1.10`, paging across a restart, and README.md's examples of uploads,
  layouts and marks. Also starts with a removed admin's name in another case, or an engineer's name.
- **The clock,** in a simulated test that I didn't commit. Builds and revisions kept their order when it
  moved by up to ten years either way, with power losses between uploads.

I didn't fill a real disk, cut real power, or reach the quota of a million builds.

### For the owner to decide
None of these breaks a written rule, but each could hurt.
1. **An empty `board` lists every board's builds.** Upload for `falcon` and then for `owl`. Then
   `GET /builds?board=&limit=1` gives 200 and owl's build, and so does `?bord=falcon&limit=1`. A script
   that fetches its board's newest build, and whose variable is unset, could flash another board's blob.
   `GET /layouts` refuses an empty `board` with 400.
2. **A `from` that isn't a page's `next` gives the first page again,** with 200. That goes for a build's
   id, and for `null`, so a script that passes the last page's `next` on never ends.
3. **A key can take about six times its quota of the disk,** since reports aren't counted, as NOTES.md
   says. 100 blobs of 1 MiB, each with 80,000 padded values, added 99 MB of blobs and 508 MB to
   `DATA/store`. At that rate one key's 16 GiB is nearly 100 GiB, and builds can't be deleted.
4. **Short memory stops more than README.md says,** which is only that uploads get 507. Each of these
   depends on a low `STET_MEMORY`, and README.md gives no minimum.
   - At 96 MB, once builds had filled it, logins got 503, even a new admin's after a restart.
   - At 256 or 512 MB, once builds had filled it, the densest blob's saved report (34 MB) got 503.
   - Of 32 uploads of that blob, 16 at a time, 20 got 500 at 512 MB. At 1 GB, 5 got 413, which tells a
     machine not to try again. Sent one at a time, it was saved at both limits.
