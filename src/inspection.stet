// A blob's report, which has its tree, its faults and its breaches of a layout. `inspect` finds all
// but the breaches, since it only reads the blob.
import ./breaches { Breach }
import ./fault_rules { has_fault, holds_its_faults, is_faultless, is_in_order, is_nested, is_sound }
import ./record_rules { is_hash_of_gaps, is_tree_of }
import ./records { Defect, Node }

pub data Report {
  tree: List<Node>,
  faults: List<Fault>,
  breaches: List<Breach> = [],  // the first 1,000, which are added as the build is saved
  // Of the gaps at the top level, end to end. It's none if there are no gaps, or if the report was
  // saved before these were hashed.
  gaps_sha256: [u8; 32]? = none,
}

// `offset` is where the faulty record starts.
pub data Fault { offset: Size, problem: Problem }

pub type Problem = checksum_mismatch(stored: u32, computed: u32) | rejected(Defect) | no_records

pub fn inspect(blob: [u8]) -> Report uses nothing {
  claim is_tree_of(blob, result.tree, 0, blob.size, 32)
  claim is_hash_of_gaps(result.gaps_sha256, blob, result.tree)

  // Every fault in the tree is reported, and none is made up.
  claim every fault: Fault {
    result.faults.has(fault)
      == if fault.problem is :no_records {
        fault.offset == 0 and every node in result.tree { node.content is not :record(_) }
      } else {
        any node in result.tree { has_fault(node, fault) }
      }
  }

  // No fault is listed twice, and they come by offset.
  claim every j in 0..result.faults.size {
    every i in 0..j {
      result.faults[i] != result.faults[j] and result.faults[i].offset <= result.faults[j].offset
    }
  }

  // A blob passes if, and only if, it's well formed and has a record.
  claim result.faults.is_empty() == is_sound(blob)

  tree = records.walk(blob)
  proof fault_rules.faultless_means_well_formed(blob, tree, 0, blob.size, blob.size, 32)
  proof fault_rules.tree_is_nested(blob, tree, 0, blob.size, 32)
  var faults = List<Fault>()

  // An empty or erased image has nothing else wrong with it, but no board could boot from it.
  if not tree.any(node => node.content is :record(_)) {
    faults.push(Fault { offset: 0, problem: :no_records })
  }

  faults.append(faults_in(tree))
  gaps_sha256 = records.hash_of_gaps(blob, tree)
  Report { tree, faults, gaps_sha256 }
}

fn faults_in(nodes: [Node]) -> List<Fault> {
  claim every fault: Fault {
    result.has(fault) == any node in nodes { has_fault(node, fault) }
  }

  claim every fault in result { fault.problem is not :no_records }
  claim result.is_empty() == every node in nodes { is_faultless(node) }
  claim if is_nested(nodes) { is_in_order(result) }

  var faults = List<Fault>()
  for at, node in nodes {
    invariant if is_nested(nodes) and at < nodes.size {
      every fault in faults { fault.offset < nodes[at].offset }
    }

    proof fault_rules.faults_lie_within(node)
    if problem_of(node) is some(problem) { faults.push(Fault { offset: node.offset, problem }) }
    if node.content is :record(record) {
      inner = faults_in(record.children)

      // The children's faults come after the node's own, since they lie inside its payload.
      prove if is_nested(nodes) {
        every fault in inner { node.offset < fault.offset }
      } by {
        prove every child in record.children { holds_its_faults(child) } by {
          fault_rules.faults_lie_within(child)
        }
      }

      faults.append(inner)
    }
  }

  faults
}

// Returns what's wrong with the node itself, apart from its children.
fn problem_of(node: Node) -> Problem? {
  match node.content {
    :record(record) if record.stored_checksum != record.computed_checksum =>
      :checksum_mismatch(record.stored_checksum, record.computed_checksum)
    :record(_) | :padding => none
    :rejected(defect) => :rejected(defect)
  }
}
