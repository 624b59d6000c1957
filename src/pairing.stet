// Pairs one build's sibling records with another's. The nth with a tag goes with the nth.
import ./comparison_rules { are_partners, is_alone, left_alone, rank }

// Both lists hold positions among the old records.
pub data Pairing {
  partners: List<Size?>,  // one for each new record
  unpaired: List<Size>,
}

pub fn pair(old_tags: [u16], new_tags: [u16]) -> Pairing {
  claim result.partners.size == new_tags.size and are_right(result.partners, old_tags, new_tags)
  claim result.unpaired == left_alone(old_tags, new_tags)

  var waiting = Map<u16, List<Size>>()  // each tag's unpaired records, with the first at the end
  for at, tag in reverse old_tags {
    invariant are_waiting(waiting, old_tags, old_tags[..at])

    waiting.get_or_insert(tag, []).push(at)
  }

  var partners = List<Size?>(), is_paired = List.filled(old_tags.size, false)
  for at, tag in new_tags {
    invariant are_waiting(waiting, old_tags, new_tags[..at])
    invariant partners.size == at and are_right(partners, old_tags, new_tags)
    invariant is_paired.size == old_tags.size
      and every i in 0..old_tags.size { is_paired[i] == not is_alone(old_tags, i, new_tags[..at]) }

    proof ranks_are_distinct(old_tags)
    partner = waiting.get_or_insert(tag, []).pop()
    if partner is some(old_at) { is_paired[old_at] = true }
    partners.push(partner)
  }

  var unpaired = List<Size>()
  for at in 0..old_tags.size {
    if not is_paired[at] { unpaired.push(at) }
  }

  Pairing { partners, unpaired }
}

pub spec fn are_right(partners: [Size?], old_tags: [u16], new_tags: [u16]) -> Bool {
  every at, partner in partners {
    (partner is none) == is_alone(new_tags, at, old_tags)
      and if partner is some(old_at) { are_partners(old_tags, old_at, new_tags, at) }
  }
}

// Whether each tag's list has the positions of its records, from the last one backward, apart from
// as many as `skipped` has of that tag.
spec fn are_waiting(waiting: Map<u16, List<Size>>, tags: [u16], skipped: [u16]) -> Bool {
  every tag: u16 {
    are_last(waiting.get(tag) else [], tags, tag, skipped.count_of(tag))
  }
}

spec fn are_last(positions: [Size], tags: [u16], tag: u16, skipped: Int) -> Bool {
  positions.size == max(tags.count_of(tag) - skipped, 0) and every i, at in positions {
    tags.get(at) == tag and rank(tags, at) == tags.count_of(tag) - 1 - i
  }
}

pub proof fn ranks_are_distinct(tags: [u16]) {
  claim every j in 0..tags.size { rank(tags, j) < tags.count_of(tags[j]) }
  claim every j in 0..tags.size {
    every i in 0..j { tags[i] != tags[j] or rank(tags, i) < rank(tags, j) }
  }
}
