// A blob's report, which is its tree and every fault in it.
import ./records { Defect, Node }

// The faults are in the order of their offsets.
pub data Report { tree: List<Node>, faults: List<Fault> }

// `offset` is where the faulty record starts.
pub data Fault { offset: Size, problem: Problem }

pub type Problem = checksum_mismatch(stored: u32, computed: u32) | rejected(Defect) | no_records

pub fn inspect(blob: [u8]) -> Report uses nothing {
  tree = records.walk(blob)
  var faults = List<Fault>()

  // An empty or erased image has nothing else wrong with it, but no board could boot from it.
  if not tree.any(node => node.content is :record(_)) {
    faults.push(Fault { offset: 0, problem: :no_records })
  }

  faults.append(faults_in(tree))
  Report { tree, faults }
}

fn faults_in(nodes: [Node]) -> List<Fault> {
  var faults = List<Fault>()
  for node in nodes {
    if problem_of(node) is some(problem) { faults.push(Fault { offset: node.offset, problem }) }
    if node.content is :record(record) { faults.append(faults_in(record.children)) }
  }

  faults
}

// Returns what's wrong with the node itself, apart from its children.
fn problem_of(node: Node) -> Problem? {
  match node.content {
    :record(record) if record.stored_checksum != record.computed_checksum =>
      :checksum_mismatch(record.stored_checksum, record.computed_checksum)
    :record(_) | :padding => none
    :rejected(defect) => :rejected(defect)
  }
}
