// What a board's blobs must hold: the entries that an engineer sends, and the rules that they mean.
import error
import json { Json }
import ./labels { Label }
import ./layout_rules { are_rules_of, is_rule_of, rule_with }
import ./records { Kind }

const max_entry_depth = 16

pub type Bound = Int where it >= 0

// This is saved and read back just as it was sent.
pub data LayoutEntry {
  tag: u16,
  name: Label,
  type: Kind,
  min_count: Bound? = none,
  max_count: Bound? = none,
  min_length: Bound? = none,
  max_length: Bound? = none,
  varies: Bool? = none,
  records: List<LayoutEntry>? = none,
}

// A null `max_count` could be meant as "no limit", so it mustn't be taken for 1.
pub LayoutEntry is Json { null_is_none = false }

// The rules for one parent's records.
pub type Layout {
  pub readonly rules: List<Rule>,
  // With these, the time to check a parent goes by its records, and not by the number of rules.
  pub readonly positions: Map<u16, Size>,
  pub readonly required_count: Size,
}
  claim every at, rule in @rules { @positions.get(rule.tag) == at }
  claim every tag, at in @positions { @rules.get(at)?.tag == tag }
  claim @required_count == @rules.count(rule => rule.min_count > 0)

// An entry with its defaults filled in. A value's has no children.
pub data Rule {
  tag: u16,
  name: Text,
  kind: Kind,
  min_count: Bound,
  max_count: Bound,
  min_length: Bound,
  max_length: Bound?,
  varies: Bool,
  children: Layout,
}

pub const no_rules = Layout { rules: [], positions: Map(), required_count: 0 }

pub fn Layout.of(entries: [LayoutEntry]) -> Layout {
  claim are_rules_of(result.rules, entries)

  var rules = List<Rule>(), positions = Map<u16, Size>()
  for at, entry in entries {
    if positions.has(entry.tag) { panic("siblings that share a tag are refused") }
    positions[entry.tag] = at

    // allow(may-not-terminate): each call goes one level down the entries, which have at most 16.
    rules.push(rule_of(entry))
  }

  required_count = rules.count(rule => rule.min_count > 0)
  Layout { rules, positions, required_count }
}

pub fn Layout.rule_for(self, tag: u16) -> read Rule? {
  claim identical(result, rule_with(@rules, tag))

  @rules[try @positions.get(tag)]
}

pub fn Layout.name_of(self, tag: u16) -> Text? { @rule_for(tag)?.name }

// The rules for the children of a record with this tag.
pub fn Layout.inside(self, tag: u16) -> read Layout {
  if @rule_for(tag) is some(rule) { rule.children } else { no_rules }
}

fn rule_of(entry: LayoutEntry) -> Rule {
  claim is_rule_of(result, entry)

  Rule {
    tag: entry.tag,
    name: entry.name,
    kind: entry.type,
    min_count: entry.min_count else 1,
    max_count: entry.max_count else 1,
    min_length: entry.min_length else 0,
    max_length: entry.max_length,
    varies: entry.varies else false,
    children: Layout.of(entry.records else []),
  }
}

// `field` is where the entries are in the request, and `level` is how deep.
pub fn refuse_invalid(entries: [LayoutEntry], field: Str = "records", level: Int = 1) {
  var tags = Set<u16>(), names = Set<Text>()
  for at, entry in entries {
    here = "{field}[{at}]"
    if level > max_entry_depth {
      fail invalid(here, "entries nest {max_entry_depth} deep at most")
    }

    if tags.has(entry.tag) { fail invalid("{here}.tag", "a sibling has the same tag") }
    if names.has(entry.name) { fail invalid("{here}.name", "a sibling has the same name") }
    tags.add(entry.tag)
    names.add(entry.name)

    if (entry.min_count else 1) > (entry.max_count else 1) {
      fail invalid(here, "min_count is above max_count, and each is 1 if it's left out")
    }

    match entry.type {
      :value => {
        if entry.records is not none { fail invalid("{here}.records", "a value has no records") }
        if (entry.min_length, entry.max_length) is (some(least), some(most)) and least > most {
          fail invalid(here, "min_length is above max_length")
        }
      }
      :group => {
        if entry.min_length is not none or entry.max_length is not none {
          fail invalid(here, "a group has no min_length or max_length")
        }

        if entry.varies is not none { fail invalid("{here}.varies", "only a value may vary") }

        children = entry.records else fail invalid("{here}.records", "a group needs its records")
        refuse_invalid(children, "{here}.records", level + 1)
      }
    }
  }
}

fn invalid(field: Str, take reason: error.Sentence) -> error.Error {
  error.with_field(error.bad_request(reason), field)
}
