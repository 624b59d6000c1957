// Builds a blob and its rebuild, and says what's left of each without its marked values.
import ./blobs { RoughPlan, Tag, built, group, roughly_built, value }
import ./layouts { LayoutEntry }
import ./records { Node }

// A plan for part of a build and its rebuild, which are much more alike than two generated blobs.
pub type Rebuild =
  | stamp(List<u8>, List<u8>)
  | stamped_group(List<Rebuild>)
  | group(Tag, List<Rebuild>)
  | kept(RoughPlan)
  | replaced(RoughPlan?, RoughPlan?)
  | swapped(RoughPlan, RoughPlan)
  | repadded

pub fn rebuilt(plans: [Rebuild], is_later: Bool) -> List<u8> {
  plans.flat_map(plan => match plan {
    :stamp(was, now) => value(1, if is_later { now } else { was })
    :stamped_group(inner) => group(0, [value(1, "{is_later}"), rebuilt(inner, is_later)])
    :group(tag, inner) => group(tag, [rebuilt(inner, is_later)])
    :kept(part) => roughly_built([part])
    :replaced(was, now) => (if is_later { now } else { was }).map(it => roughly_built([it])) else []
    :swapped(a, b) => roughly_built(if is_later { [b, a] } else { [a, b] })
    :repadded => built([if is_later { :erased } else { :zero }])
  })
}

// Marks tag 1 at the top, and in groups with tag 0 down to this many levels.
pub fn stamps(levels: Int) -> List<LayoutEntry> {
  if levels == 0 { return [] }
  [
    LayoutEntry { tag: 0, name: "group", type: :group, records: stamps(levels - 1) },
    LayoutEntry { tag: 1, name: "time", type: :value, varies: true },
  ]
}

pub fn entries_inside(entries: [LayoutEntry], tag: u16) -> List<LayoutEntry> {
  entries.first_where(entry => entry.tag == tag)?.records else []
}

// Builds the node again with each marked value empty. This gives groups the right checksums, which
// is all that the generated ones have.
pub fn blanked(blob: [u8], node: Node, entries: [LayoutEntry]) -> List<u8> {
  bytes = blob[node.offset..][..node.size]
  :record(record) = node.content else return bytes
  if record.kind is :group {
    inside = entries_inside(entries, record.tag)
    if inside.is_empty() { return bytes }
    return group(record.tag, [record.children.flat_map(child => blanked(blob, child, inside))])
  }

  is_marked = entries.any(entry => entry.tag == record.tag and entry.varies == true)
  if is_marked { value(record.tag, "") } else { bytes }
}
