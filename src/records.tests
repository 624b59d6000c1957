import codec
import ./blobs { Plan, built, flipped, group, header, nested, value }

// Writes a tree on one line. A record is its type, its tag, ! if its checksum is wrong, and its
// span.
fn outline(nodes: [Node]) -> Text {
  nodes
    .map(node => {
      span = "{node.offset}..{node.offset + node.size}"
      match node.content {
        :gap(:overrun(length)) => "overrun {length} {span}"
        :gap(reason) => "{reason} {span}"
        :record(record) => {
          mark = if record.stored_checksum == record.computed_checksum { "" } else { "!" }
          match record.kind {
            :value => "V{record.tag}{mark} {span}"
            :group => "G{record.tag}{mark} {span} [{outline(record.children)}]"
          }
        }
      }
    })
    .join(", ")
}

fn walked(blob: [u8]) -> Text { outline(walk(blob)) }

test "a record that Python's struct and zlib wrote is read" {
  expect walked(codec.from_hex("560201020000006869c3b991d7") else panic("not hex")) == "V258 0..13"
}

test "records nest, and each has its offset in the blob" {
  blob = concat([group(1, [value(2, "abc"), group(3, []), value(4, "")]), value(65_535, "z")])
  expect walked(blob) == "G1 0..47 [V2 7..21, G3 21..32 [], V4 32..43], V65535 47..59"
  expect walked("") == ""
}

test "a value's payload isn't read as records" {
  expect walked(value(1, value(2, ""))) == "V1 0..22"
}

test "padding is a gap, and stops at its parent's end" {
  blob = concat([[0xff, 0], group(1, [[0], value(2, ""), [0xff, 0xff]]), [0xff]])
  expect walked(blob)
    == "padding 0..2, G1 2..27 [padding 9..10, V2 10..21, padding 21..23], padding 27..28"

  // The group's checksum looks like more padding.
  expect walked(concat([header('G', 1, 1), [0, 0, 0, 0, 0]])) == "G1! 0..12 [padding 7..8]"
}

test "a child may fill its parent, but not pass its end by one byte" {
  child = value(2, "abc")
  expect walked(group(1, [child])) == "G1 0..25 [V2 7..21]"
  expect walked(group(1, [child[..13]])) == "G1 0..24 [overrun 3 7..20]"
}

test "nothing inside a rejected child is read, and the walk goes on after its parent" {
  length = each(12, 30, 0x7fff_ffff, 0xffff_fff5, 0xffff_ffff)
  blob = concat([group(1, [header('G', 2, length), value(3, "")]), value(4, "x".repeat(40))])
  expect walked(blob) == "G1 0..29 [overrun {length} 7..25], V4 29..80"
}

test "a record that's cut off is rejected" {
  size = each(1..14)
  reason = if size < 7 { "short_header" } else { "overrun 3" }
  expect walked(value(1, "abc")[..size]) == "{reason} 0..{size}"
}

test "an unknown type hides the rest of its parent" {
  blob = concat([group(1, ["?", value(2, "")]), value(3, "")])
  expect walked(blob) == "G1 0..23 [unknown_type 7..19], V3 23..34"
}

test "records nest 32 deep and no further" {
  expect walked(nested(32)).contains("[V0 217..228]")
  expect walked(nested(33)).contains("[too_deep 224..235]")
}

test "a checksum covers its own record, and not its neighbors" {
  blob = concat([value(1, "a"), value(2, "b"), value(3, "c")])
  at = each(13, 14, 19, 20, 21, 22, 23)  // the second record's tag, payload and checksum
  expect walked(flipped(blob, at)).ends_with("! 12..24, V3 24..36")
  expect walked(flipped(blob, at)).starts_with("V1 0..12, ")
}

// Writes out what a tree says that the blob has.
fn rebuilt(blob: [u8], nodes: [Node]) -> List<Plan> {
  var plans = List<Plan>()
  for node in nodes {
    bytes = blob[node.offset..node.offset + node.size]
    match node.content {
      :gap(reason) => {
        expect reason is :padding
        for byte in bytes {
          plans.push(if byte == 0 { :zero } else { :erased })
        }
      }
      :record(record) => {
        expect record.stored_checksum == record.computed_checksum
        plans.push(match record.kind {
          :value => :value(record.tag, bytes[7..bytes.size - 4])
          :group => :group(record.tag, rebuilt(blob, record.children))
        })
      }
    }
  }

  plans
}

test "a well-formed blob reads back as it was built" (plans: List<Plan>) {
  blob = built(plans)
  expect rebuilt(blob, walk(blob)) == plans
}
