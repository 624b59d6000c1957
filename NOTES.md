# Notes

## Open questions
1. **What is the byte format?** SPEC.md gives none, so this program defines one, which README.md
   describes. Blobs in another format will be reported as faulty.
2. **Does the layout version choose a format?** Here it's only a label, since the same blob must
   always give the same tree.
3. **Does a group's checksum cover its children?** Here it does, as they lie inside the record. So
   a damaged child is reported along with each group around it. For "exactly one record", a byte
   belongs to the innermost one.
4. **Who shares builds?** Here a server is for one team. Every engineer sees every build, nobody
   signs up by themselves, and a build machine's key can only upload.
5. **May a key learn of someone else's build by uploading the same one?** Here it does. If the board,
   layout version and bytes all match, the reply has that build's id, time and uploader.
6. **Should a blob have to be one group?** Here it needn't be. So if a whole top-level record is
   erased or cut off, the blob is still `ok`. Requiring one group would catch that, and would call
   every blob of several top-level records faulty.
7. **Should the quotas be lower, or cover the whole team?** Here they're for each uploader, and count
   no reports. One key can use about 1.3 GB of memory, and several times its 16 GiB of disk. On a
   smaller server it can stop every machine's uploads, and builds can't be deleted to make room.
8. **Should sending a blob again repair its saved copy?** Here it doesn't, since a build never
   changes. If the disk has damaged or lost the file, its download gets 503, and sending the blob
   again gets 200 and leaves it so. Sending it under another layout version saves a new copy.
9. **Which report holds if a later version finds other faults in a saved blob?** Here the old one is
   kept and read back, even if it says `ok`, and sending the blob again gets 500 if the count of
   faults differs. So such a version has to inspect the saved blobs again, or save a repeat as a new
   build.
10. **How is a stolen admin account shut out?** Here it can't be once the thief changes the password.
    A start with a new `ADMIN_NAME` adds a second admin, but neither can remove the other. Adding an
    engineer needs no password, so a stolen session can also leave an account behind.

## Rules that must always hold
1. A child whose length runs past the end of its parent is rejected, and none of its bytes are read
   as records.
2. A checksum covers exactly the bytes of its own record, and every mismatch is reported with its
   offset.
3. Every byte of a blob belongs to exactly one record, gap or trailing region.
4. The same blob always gives the same tree and the same faults.
5. I'm never told that a blob is fine when it has a bad length, a stale checksum or no records.
6. A comparison never hides a record that was added, removed or changed.
7. A build that was accepted is kept, with its blob and its report, just as it was, and only my
   team can read it.

## Other rules
- A board name or a layout version is 1 to 100 ASCII letters, digits or any of `. _ - +`. Case
  matters, so `Falcon` and `falcon` are two boards.
- An upload with the same board, layout version and bytes as an earlier one gets 200 and that
  earlier build, which keeps its time, its uploader and its place in the list.
- A form that's cut short, or has more than one `board`, `layout_version` or `blob`, gets 400,
  whether they're sent as text or as files. Parts with other names are ignored.
- A rejected child's length may reach over records that follow its parent. Those are still read,
  since the parent's own length says where they start.
- Faults are listed by offset. Padding isn't a fault, but any other bytes outside a record are.
- Builds of different boards can't be compared (409). Different layout versions can, and so can
  faulty builds, in which a rejected record counts as absent.
- A comparison lists siblings in the later build's order, and then those that were removed, in the
  earlier build's. A group has changed if any byte in it has.
- Builds can't be deleted, and they stay when their uploader is removed or their key is revoked.
  `uploaded_by` is an engineer's id, or `key:` and a key's id.
- Each engineer and each key may store 16 GiB of blobs (then 403), in at most a million builds
  (then 507). There may be 1,000 keys. Revoked ones stay listed until a new key needs the room.
- A key works until it's revoked, even if the admin changes their password.
- The admin can't be removed. An engineer who forgets their password is removed and added again.
