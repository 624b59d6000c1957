import ./blobs { RoughPlan, flipped, group, header, roughly_built, value }
import ./layout_model { EntryPlan, all_breaches, planned }
import ./layouts { LayoutEntry }

fn value_entry(tag: u16, min_count: Bound = 1, max_count: Bound = 1) -> LayoutEntry {
  LayoutEntry { tag, name: "value-{tag}", type: :value, min_count, max_count }
}

fn group_entry(
  tag: u16,
  entries: [LayoutEntry],
  min_count: Bound = 1,
  max_count: Bound = 1,
) -> LayoutEntry {
  LayoutEntry { tag, name: "group-{tag}", type: :group, min_count, max_count, records: entries }
}

// Also expects the plain check to agree.
fn findings_for(blob: [u8], entries: [LayoutEntry]) -> Findings {
  layouts.refuse_invalid(entries)
  tree = records.walk(blob)
  (findings, expected) = (check(tree, Layout.of(entries)), all_breaches(tree, entries))
  expect findings.count == expected.size
  expect findings.listed.map(it => (Int(it.offset), it.path, "{it.problem.name}"))
    == expected.first_items(1_000)
  findings
}

fn outline(breach: Breach) -> Text { "{breach.offset} {breach.problem.name} {breach.path}" }

fn found(blob: [u8], entries: [LayoutEntry]) -> Text {
  findings_for(blob, entries).listed.map(outline).join(", ")
}

test "the check agrees with a plain one" (blob: List<RoughPlan>, layout: List<EntryPlan>) {
  _ = findings_for(roughly_built(blob), planned(layout))

  // Few generated groups are checked inside, since most have a breach of their own.
  twice = group(0, [roughly_built(blob)])
  _ = findings_for(concat([twice, twice]), [group_entry(0, planned(layout), 2, 2)])
}

fn marking_every_value(entries: [LayoutEntry], varies: Bool) -> List<LayoutEntry> {
  entries.map(entry => if entry.records is some(children) {
    LayoutEntry { ..entry, records: marking_every_value(children, varies) }
  } else {
    LayoutEntry { ..entry, varies }
  })
}

test "marking values changes no breach" (plans: List<RoughPlan>, layout: List<EntryPlan>) {
  blob = concat([roughly_built(plans), group(9, [roughly_built(plans)])])
  entries = planned(layout) + [group_entry(9, planned(layout))]
  expect findings_for(blob, marking_every_value(entries, true))
    == findings_for(blob, marking_every_value(entries, false))
}

test "records may come in any order, and padding is ignored" {
  blob = concat([[0xff], value(9, ""), [0], group(1, [value(3, ""), [0], value(2, "")]), [0]])
  expect found(blob, [group_entry(1, [value_entry(2), value_entry(3)]), value_entry(9)]) == ""
}

test "a length has to be within both of its bounds" {
  length = each(0..6)
  expect found(value(1, "x".repeat(length)), [
    LayoutEntry { ..value_entry(1), min_length: 2, max_length: 4 },
  ]) == if 2 <= length <= 4 { "" } else { "0 wrong_length [1]" }
}

test "a record gets the first breach that fits, and its children go unchecked" {
  mac = LayoutEntry { ..value_entry(9, 0, 2), min_length: 6 }
  wrong = group(9, [value(5, "")])
  expect found(concat([wrong, value(9, "a"), wrong, group(7, [wrong])]), [mac])
    == "0 wrong_type [9], 22 wrong_length [9], 34 too_many [9], 56 unexpected [7]"

  expect found(concat([group(1, [value(2, "")]), group(1, [wrong])]), [
    group_entry(1, [value_entry(2)]),
  ]) == "22 too_many [1]"
  expect found(value(1, ""), [value_entry(1, 0, 0)]) == "0 too_many [1]"
}

test "an entry is missing once for each parent that has too few of it" {
  entries = [group_entry(1, [value_entry(2, 3, 3)], 0, 3)]
  enough = group(1, [value(2, ""), group(2, []), value(2, "")])
  expect found(concat([group(1, []), enough, group(1, [value(2, "")])]), entries)
    == "0 missing [1, 2], 33 wrong_type [1, 2], 55 missing [1, 2]"
  expect found("", entries) == "" and found("", [value_entry(1)]) == "0 missing [1]"
}

test "a rejected record counts as absent, and one with a stale checksum is checked" {
  entries = [group_entry(1, [value_entry(2), value_entry(3)])]
  expect found(group(1, [header('V', 2, 99), value(3, "")]), entries)
    == "0 missing [1, 2], 0 missing [1, 3]"
  expect found(flipped(group(1, [value(2, ""), value(4, "")]), 7), entries)
    == "0 missing [1, 3], 22 unexpected [1, 4]"
}

test "breaches at one offset go by path, and then by name" {
  inner = [value_entry(256), value_entry(3)]
  entries = [value_entry(10), group_entry(2, inner, 2, 2), value_entry(1)]
  expect found(group(2, []), entries)
    == "0 missing [1], 0 missing [2], 0 missing [2, 3], 0 missing [2, 256], 0 missing [10]"
  expect found(value(2, ""), entries)
    == "0 missing [1], 0 missing [2], 0 wrong_type [2], 0 missing [10]"
}

// Returns entries for the tags from `size` down to 1, so that they have to be sorted.
fn many_values(size: Int) -> List<LayoutEntry> {
  List.filled_by(size, i => value_entry(u16(size - i)))
}

test "the first 1,000 are listed, wherever they're found" {
  (top, inner, groups) =
    each((1_200, 0, 0), (1_200, 600, 2), (600, 1_200, 1), (0, 300, 5), (1, 999, 1))
  tag = each(u16(0), 700, 2_000)
  entries = many_values(top).filter(entry => entry.tag != tag)
    + [group_entry(tag, many_values(inner), 0, 4)]
  blob = List.filled(groups, group(tag, [])).join([])
  expect findings_for(blob, entries).listed.size == 1_000
}

test "every record's breach is counted, even past the first 1,000" {
  size = each(998, 999, 1_000, 1_001)
  findings = findings_for(List.filled(size, value(1, "")).join([]), [value_entry(2)])
  expect findings.count == size + 1 and findings.listed.size == min(size + 1, 1_000)
}
