import ./blobs { Plan, built, flipped, group, header, nested, value }

fn found(blob: [u8]) -> Text {
  described = inspect(blob).faults.map(fault => match fault.problem {
    :checksum_mismatch(_, _) => "checksum at {fault.offset}"
    :rejected(:overrun(_)) => "overrun at {fault.offset}"
    :rejected(defect) => "{defect} at {fault.offset}"
    :no_records => "no_records at {fault.offset}"
  })

  described.join(", ")
}

test "a well-formed blob has no faults" (before: List<Plan>, after: List<Plan>) {
  expect found(concat([built(before), value(1, "a"), built(after)])) == ""
}

test "a blob with no records has a fault" {
  expect found("") == "no_records at 0"
  expect found(List.filled(4096, u8(each(0x00, 0xff)))) == "no_records at 0"
  expect found("text") == "no_records at 0, unknown_type at 0"
}

test "a mismatch has the stored checksum and the right one" {
  blob = concat([[0xff], header('V', 258, 2, checksum: 1), "hi"])
  expect inspect(blob).faults == [Fault { offset: 1, problem: :checksum_mismatch(1, 0x1611071f) }]
}

test "a damaged child is reported with the groups around it" {
  blob = group(1, [value(2, "a"), group(3, [value(4, "b")]), value(5, "c")])
  expect found(flipped(blob, 45)) == "checksum at 0, checksum at 23, checksum at 34"
}

test "a child that was rebuilt without its group leaves the group's checksum stale" {
  old_blob = group(1, [value(2, "a")])
  expect found(concat([old_blob[..11], value(2, "b")])) == "checksum at 0"
}

test "a group's checksum notices children that were retagged or reordered" {
  payload = "x".repeat(each(0..20))
  old_blob = group(1, [value(2, payload), value(3, payload)])
  expect found(concat([old_blob[..11], value(4, payload), value(3, payload)])) == "checksum at 0"
  expect found(concat([old_blob[..11], value(3, payload), value(2, payload)])) == "checksum at 0"
}

test "every fault is reported, in order" {
  blob = concat([
    group(1, [header('V', 2, 9)]),
    flipped(value(3, "a"), 11),
    group(4, ["V"]),
    nested(33),
    "junk",
  ])

  expect found(blob)
    == "overrun at 11, checksum at 22, short_header at 45, too_deep at 398, unknown_type at 409"
}

test "no change to one byte of a record goes unreported" {
  blob = concat([group(1, [value(2, "abc"), [0xff], group(3, [])]), value(4, "")])
  for at in 0..blob.size {
    for bits in 1..=255 {
      expect not inspect(flipped(blob, at, u8(bits))).faults.is_empty()
    }
  }
}

test "a group that's cut short anywhere is reported" (plans: List<Plan>, cut: u16) {
  blob = group(1, [built(plans)])
  expect not inspect(blob[..Int(cut) % blob.size]).faults.is_empty()
}
