// A slow, plain check against a layout. It's written from README.md, with none of the real one's
// code, and lists every breach.
import ./blobs { Tag }
import ./layouts { LayoutEntry }
import ./records { Node }

// An offset, a path and the breach's name, so that these sort as breaches are listed.
pub type Found = (Int, List<u16>, Text)

pub fn all_breaches(tree: [Node], entries: [LayoutEntry]) -> List<Found> {
  breaches_in(tree, entries, 0, []).sorted()
}

fn count_with(nodes: [Node], tag: u16) -> Int {
  nodes.count(node => node.content is :record(record) and record.tag == tag)
}

fn breaches_in(
  nodes: [Node],
  entries: [LayoutEntry],
  parent_offset: Int,
  path: [u16],
) -> List<Found> {
  var found = List<Found>()
  for at, node in nodes {
    :record(record) = node.content else continue
    here = path + [record.tag]
    entry = entries.first_where(it => it.tag == record.tag) else {
      found.push((node.offset, here, "unexpected"))
      continue
    }

    length = node.size - 11
    if count_with(nodes[..at], record.tag) >= (entry.max_count else 1) {
      found.push((node.offset, here, "too_many"))
    } else if record.kind != entry.type {
      found.push((node.offset, here, "wrong_type"))
    } else if entry.records is some(children) {
      found.append(breaches_in(record.children, children, node.offset, here))
    } else if length < (entry.min_length else 0) or length > (entry.max_length else length) {
      found.push((node.offset, here, "wrong_length"))
    }
  }

  for entry in entries {
    if count_with(nodes, entry.tag) < (entry.min_count else 1) {
      found.push((parent_offset, path + [entry.tag], "missing"))
    }
  }

  found
}

// A plan for a valid entry, for tests to generate. Each maximum is its minimum plus `extra`.
pub type Few = Int where 0 <= it <= 2
pub data Bounds { least: Few, extra: Few }
pub type Shape = value(length: Bounds?, varies: Bool?) | group(List<EntryPlan>)
pub data EntryPlan { tag: Tag, count: Bounds?, shape: Shape }

// A plan whose tag a sibling has already taken is left out.
pub fn planned(plans: [EntryPlan]) -> List<LayoutEntry> {
  var entries = List<LayoutEntry>()
  for plan in plans {
    if entries.any(entry => entry.tag == plan.tag) { continue }

    var entry = LayoutEntry { tag: plan.tag, name: "entry-{entries.size}", type: :value }
    if plan.count is some(count) {
      entry.min_count = count.least
      entry.max_count = count.least + count.extra
    }

    match plan.shape {
      :value(bounds, varies) => {
        entry.varies = varies
        if bounds is some(length) {
          entry.min_length = length.least
          entry.max_length = length.least + length.extra
        }
      }
      :group(children) => {
        entry.type = :group
        entry.records = planned(children)
      }
    }

    entries.push(entry)
  }

  entries
}
