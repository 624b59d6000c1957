# Notes

## Rules that must always hold
1. A child whose length runs past the end of its parent is rejected, and none of its bytes are read
   as records.
2. A checksum covers exactly the bytes of its own record, and every mismatch is reported with its
   offset.
3. Every byte of a blob belongs to exactly one record, gap or trailing region.
4. The same blob always gives the same tree and the same faults, apart from the records' names.
5. A build is `ok` if, and only if, it has no faults and follows the revision that was newest when
   it was accepted, if there was one. So a blob with a bad length, a stale checksum or no records is
   never `ok`, and a mark excuses no fault or breach.
6. A comparison never hides a record that was added, removed or changed. A record or a whole blob is
   `varied` only if it differs in nothing but values that the later build's revision marks, and the
   lengths and checksums that follow from those. A marked value's own checksum is part of that
   value, and `after.ok` shows when it's stale.
7. A revision or a build that was accepted is kept just as it was, with the build's blob and report,
   whatever revisions, accounts and keys come or go. Only my team can read it.
8. Once an admin is removed, nothing that they signed in with works. The newest admin can't be
   removed, so there is always one.
9. A download of a damaged blob never gets 200.
10. A list that's asked for with `board` has no other board's build, and following its `next` gives
    no build twice.

## Other rules

### Uploads and downloads
- A board name or a layout version is 1 to 100 ASCII letters, digits or any of `. _ - +`. Case
  matters, so `Falcon` and `falcon` are two boards. In a query, a `+` has to be written `%2B`.
- A form that's cut short, or has more than one `board`, `layout_version` or `blob`, gets 400,
  whether they're sent as text or as files. Parts with other names are ignored.
- An upload with the same board, layout version, revision and bytes as an earlier one gets 200 and
  that earlier build, which keeps its time, its uploader and its place in the list. So a key that
  sends someone else's build learns its id, time and uploader. A `no_layout` comes before that, even
  for a repeat of an unchecked build.
- A repeated upload gets 500 if its count of faults or breaches isn't the saved one. So a change that
  finds new kinds of either has to say what a repeat gets.
- Each engineer and each key may store 16 GiB of blobs (then 403), in at most a million builds
  (then 507). Reports aren't counted, and there's no quota for the whole team.
- `uploaded_by` is an engineer's id, or `key:` and a key's id.
- A download is `application/octet-stream`, and is named BOARD-ID.bin. If the disk fails after the
  blob was checked, the status has been sent, and the body stops short of its `content-length`.

### Faults
- There is one byte format. The layout version chooses a layout, and not a format.
- A group's checksum covers its children, so a damaged child is reported along with each group
  around it. For "exactly one record", a byte belongs to the innermost one.
- Padding isn't a fault, but any other bytes outside a record are.

### Layouts
- A layout reads back as it was sent, with no defaults filled in. Spelling out a default, such as a
  `min_count` of 1, a `min_length` of 0 or a `varies` of false, isn't a change. Putting entries in
  another order is, and so is sending an older revision again.
- Layouts have no quota. A revision doesn't say who sent it, or when.
- A group's entry needs `records`, which may be empty, and can't have `varies`, even if it's false.
  No field of a layout may be null, and a tag is 0 to 65,535.
- Breaches go by offset, then by path, tag by tag and shorter first, and then by the alphabet.
- A record keeps its name even if it has a breach, or is inside a record that has one. A key sees
  those names, and the breaches, in the reply to its upload.

### Comparisons
- Builds of different boards can't be compared (409). Different layout versions can, and so can
  faulty builds. A marked value can be `varied` even if it has a breach.
- An entry's `name` is from the later build's layout, or from the earlier's if the record was removed.
- Padding that grows or shrinks to make up for a timestamp's length leaves its group `changed`, and
  the whole blob too.
- A report from before there was a `change` doesn't say what bytes its top-level gaps have. One from
  before `varies` doesn't say that of its groups' gaps either.

### Accounts and keys
- A server is for one team, in which every engineer sees every build. Nobody signs up by themselves,
  so an engineer who forgets their password is removed and added again. Adding one needs no password
  from the admin.
- A start with an `ADMIN_NAME` that hasn't been used adds an admin. A start with the name of an
  admin, an engineer or a removed admin adds nobody, and changes nobody's password or rights. A
  removed engineer's name counts as unused, unless it has been an `ADMIN_NAME` before.
- An admin gets 403 for removing themselves or a later admin. Admins from before their order was saved
  count as earlier than all others, and among themselves go by the server's clock when each was added.
- A removed admin or engineer can't log in, and their sessions end at once. Even a request that's
  still arriving gets 401.
- A key works until it's revoked, even if the admin who made it changes their password or is removed.
  There may be 1,000 keys, and revoked ones stay listed until a new key needs the room.
