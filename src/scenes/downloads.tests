// Downloading a blob, whole or resumed, from a disk that may have damaged it.
import server/scenarios { TestClient, main_host, power_loss, remove_file, start, write_file }
import ../blobs { flipped, group, padding, value }
import ../main { with_server }
import ./client { log_in, upload }

with scenarios

test "a blob downloads just as it was sent" {
  with_server(() => {
    admin = log_in("admin")
    blob = concat([List.filled_by(256, i => u8(i)), "\r\n--\r\n", "\n--form-boundary"])
    id = upload(admin, blob).text_at("build.id")
    power_loss()
    start([])
    expect admin.get("/builds/{id}/blob").bytes() == blob
    expect admin.get("/builds/nothing/blob").status() == 404

    empty = admin.get("/builds/{upload(admin, "").text_at("build.id")}/blob")
    expect empty.status() == 200 and empty.bytes().is_empty()
  })
}

test "a download is named for its board and its build, even if the board has the longest name" {
  with_server(() => {
    (admin, board) = (log_in("admin"), "a._-".repeat(25))
    uploaded = upload(admin, value(9, "ABCDEF"), board)
    expect uploaded.status() == 201

    id = uploaded.text_at("build.id")
    (reply, name) = (admin.get("/builds/{id}/blob"), "{board}-{id}.bin")
    expect reply.header("content-type") == "application/octet-stream"
    expect reply.header("content-disposition")
      == "attachment; filename=\"{name}\"; filename*=UTF-8''{name}"
  })
}

// Returns the path and the contents of the file that holds this blob, which begins with its bytes.
fn saved_file(blob: [u8]) -> (Text, List<u8>) {
  files = main_host().edit_disk(disk => disk.files.map((path, contents) => (path, contents)))
  files.first_where(((path, contents)) => path.contains("blobs/") and contents.starts_with(blob))
    else panic("the blob wasn't saved")
}

test "a blob with a flipped bit gets 503 wherever that is, until it's put back" {
  with_server(() => {
    admin = log_in("admin")
    (first, last) = (group(1, [value(2, "console=ttyS0")]), value(9, "00100000"))
    blob = concat([first, padding(131_072 - first.size - last.size), last])
    path = "/builds/{upload(admin, blob).text_at("build.id")}"
    whole = admin.get("{path}/blob")
    expect whole.status() == 200 and whole.bytes() == blob

    (file, saved) = saved_file(blob)
    for at in [10, 100_000, 131_071] {
      write_file(file, flipped(saved, at))
      expect admin.get("{path}/blob").status() == 503
      expect admin.get(path).status() == 200
    }

    write_file(file, saved)
    again = admin.get("{path}/blob")
    expect again.status() == 200 and again.bytes() == blob
  })
}

test "a blob gets 503 even if its damage leaves the file's own checksum right" {
  with_server(() => {
    (admin, blob) = (log_in("admin"), value(1, "ABCDEF"))
    path = "/builds/{upload(admin, blob).text_at("build.id")}/blob"
    (file, saved) = saved_file(blob)

    // These bits are the polynomial of CRC-32C, which is what the library keeps.
    var damaged = copy saved
    for i, bits in [u8(0xf1), 0x76, 0xec, 0x05, 0x01] { damaged[11 + i] ^= bits }
    write_file(file, damaged)
    expect admin.get(path).status() == 503
  })
}

// Returns evenly spaced offsets, from the first byte's to the last's.
fn places_in(bytes: [u8], count: Size) -> List<Int> {
  List.filled_by(count, i => (bytes.size - 1) * i / (count - 1))
}

test "a download, whole or resumed, has the blob's bytes if its file is sound, and is 503 if not" {
  set_time_limit(5m)
  size = each(1, 65_536, 65_537, 200_000)
  with_server(() => {
    admin = log_in("admin")
    (blob, other) = (List.filled_by(size, i => u8(i % 251)), padding(size))
    path = "/builds/{upload(admin, blob).text_at("build.id")}/blob"
    whole = admin.get(path)
    expect whole.status() == 200 and whole.bytes() == blob

    var clients: List<TestClient> = [admin]
    for from in places_in(blob, 3) {
      resumer =
        admin.with_header("range", "bytes={from}-").with_header("if-range", whole.header("etag"))
      rest = resumer.get(path)
      expect rest.status() == 206 and rest.bytes() == blob[from..]
      clients.push(resumer)
    }

    _ = upload(admin, other)
    (file, saved) = saved_file(blob)
    var damaged: List<List<u8>> = [saved + padding(1), saved_file(other).1]
    for at in places_in(saved, 9) { damaged.append([flipped(saved, at), copy saved[..at]]) }

    // The file's own checksums follow the blob.
    for at in blob.size..saved.size { damaged.push(flipped(saved, at)) }

    for contents in damaged {
      write_file(file, contents)
      for client in clients { expect client.get(path).status() == 503 }
    }

    remove_file(file)
    for client in clients { expect client.get(path).status() == 503 }
  })
}
