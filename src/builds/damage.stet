// Checks a saved blob against its SHA-256.
//
// This is the only use of server/blobs. That module isn't part of the kit, so `stet doc` leaves it
// out and `grade notes` mentions it. It's needed because server/attachments can send a file to a
// client, but can't read one back, and keeps the file's name private.
import codec
import error
import sha256 { Sha256 }
import server/attachments
import server/blobs
import ../state { database }

pub fn refuse_if_damaged(file: attachments.File) {
  var hash = Sha256.new()

  // This passes the closure all of the file's bytes, a chunk at a time. If the file is lost, cut
  // short or has a wrong CRC, it fails with 503.
  blobs.read(database.upload_folder(), file.blob, 0, file.blob.size, chunk => hash.add(chunk))
  if codec.hex(hash.digest()) != file.sha256 { fail error.unavailable("a saved blob is damaged") }
}
