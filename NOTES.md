# Notes

## Rules that must always hold
1. A child whose length runs past the end of its parent is rejected, and none of its bytes are read
   as records.
2. A checksum covers exactly the bytes of its own record, and every mismatch is reported with its
   offset.
3. Every byte of a blob belongs to exactly one record, gap or trailing region.
4. The same blob always gives the same tree and the same faults, apart from the records' names.
5. I'm never told that a blob is fine when it has a bad length, a stale checksum or no records.
6. A comparison never hides a record that was added, removed or changed. Only a marked value, or a
   group that differs on account of marked values alone, is `varied`.
7. A build that was accepted is kept, with its blob and its report, just as it was, and only my
   team can read it.
8. Once an admin is removed, nothing that they signed in with works.
9. The newest admin can't be removed, so there is always one.
10. Replacing an admin changes no build, blob or report.
11. A build is `ok` if, and only if, it has no faults and follows the revision that was newest when
    it was accepted, if there was one.
12. A new revision never changes an earlier revision, or anything that's shown of an earlier build.
13. Marking a value never changes a blob's faults or breaches, or whether it's `ok`.
14. If the later build's layout marks nothing, or it has none, nothing in a comparison is `varied`.
15. A comparison's `change` is `varied` only if the blobs differ in nothing but marked values, and
    the lengths and checksums that follow from those. A marked value's own checksum is part of that
    value, and `after.ok` shows when it's stale.
16. A download of a damaged blob never gets 200.
17. A list that's asked for with `board` has no other board's build, and following its `next` gives
    no build twice.

## Other rules
- The byte format is the one in README.md, and a blob in any other is reported as faulty. The layout
  version chooses a layout, and not a format.
- A group's checksum covers its children, so a damaged child is reported along with each group
  around it. For "exactly one record", a byte belongs to the innermost one.
- A blob needn't be one group, so a whole top-level record that's erased or cut off is noticed only
  if a layout needs it.
- A server is for one team. Every engineer sees every build, nobody signs up by themselves, and a
  build machine's key can only upload.
- A board name or a layout version is 1 to 100 ASCII letters, digits or any of `. _ - +`. Case
  matters, so `Falcon` and `falcon` are two boards.
- An upload with the same board, layout version, revision and bytes as an earlier one gets 200 and
  that earlier build, which keeps its time, its uploader and its place in the list. So a key that
  sends someone else's build learns its id, time and uploader.
- Once a board has a layout, an upload under a version that has none gets 409, even if it repeats an
  unchecked build.
- A layout reads back as it was sent, with no defaults filled in. Spelling out a default, such as a
  `min_count` of 1, a `min_length` of 0 or a `varies` of false, isn't a change. Putting entries in
  another order is.
- Only the newest revision can be repeated. Sending an older one again adds a revision.
- Layouts can't be deleted, and have no quota. A revision doesn't say who sent it, or when.
- A group's entry needs `records`, which may be empty. No field of a layout may be null, and a tag
  is 0 to 65,535. A group's entry can't have `varies`, even if it's false.
- Breaches with the same offset and path go by the alphabet, so `missing` comes first.
- A record whose path is in the layout has its name even if it has a breach, or is inside a record
  that has one. A key sees those names, and the breaches, in the reply to its upload.
- Builds from before there were layouts are unchecked.
- If the disk has damaged or lost a saved blob, its download gets 503, even if it resumes past the
  damage. Sending it again gets 200 and doesn't repair it, which is a job for a backup.
- A blob is checked just before its download starts. If the disk fails after that, the status has
  been sent, and the body stops short of its `content-length`.
- A saved report is never rewritten. A change that finds new kinds of fault or breach has to say
  what a repeated upload gets, since today that's 500 if either count isn't the saved one.
- A form that's cut short, or has more than one `board`, `layout_version` or `blob`, gets 400,
  whether they're sent as text or as files. Parts with other names are ignored.
- A rejected child's length may reach over records that follow its parent. Those are still read,
  since the parent's own length says where they start.
- Faults are listed by offset. Padding isn't a fault, but any other bytes outside a record are.
- Builds of different boards can't be compared (409). Different layout versions can, and so can
  faulty builds, in which a rejected record counts as absent.
- A comparison lists siblings in the later build's order, and then those that were removed, in the
  earlier build's.
- A value is marked if its path's entry has `varies` in the later build's revision. One that differs
  is `varied` if it's a value in both builds, even if it has a breach or a stale checksum.
- A group has changed if any byte in it has, except on account of a `varied` value. So it's still
  `changed` if its records are in another order, if its gaps differ in their bytes or their places,
  or if its own checksum differs and is stale in either build.
- Padding that grows or shrinks to make up for a timestamp's length leaves its group `changed`, and
  the whole blob too.
- Reports from before `varies` don't say what bytes a gap has. So a group that has a gap of its own
  in such a build is never `varied`, and nor are those around it, or the whole blob.
- Builds can't be deleted, and they stay when their uploader is removed or their key is revoked.
  `uploaded_by` is an engineer's id, or `key:` and a key's id.
- Each engineer and each key may store 16 GiB of blobs (then 403), in at most a million builds
  (then 507). Reports aren't counted, and there's no quota for the whole team.
- There may be 1,000 keys. Revoked ones stay listed until a new key needs the room.
- A key works until it's revoked, even if the admin who made it changes their password or is removed.
- A start with an `ADMIN_NAME` that hasn't been used adds an admin. A start with the name of an
  admin, an engineer or a removed admin adds nobody, and changes nobody's password or rights.
- An admin may remove any engineer, and any admin who was added earlier, but not themselves or a
  later admin (403). Until they're removed, an earlier admin keeps all their rights.
- A removed admin's sessions end at once, and they can't log in. Their builds stay, and so do the
  engineers and keys that they added.
- A removed engineer's name can be used for a new admin, unless it has been an `ADMIN_NAME` before.
- A request that's still arriving when its admin or engineer is removed gets 401.
- Adding an engineer needs no password from the admin. An engineer who forgets their password is
  removed and added again.
