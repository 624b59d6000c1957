// The stored data, and the rules that it follows.
import server/attachments
import server/saved_state { Tx }
import server/store

// A board's name or a layout version.
pub type Label = Text where 1 <= it.size <= 100 and it.bytes.all(is_label_byte)

fn is_label_byte(byte: u8) -> Bool {
  byte is 'a'..='z' | 'A'..='Z' | '0'..='9' | '.' | '_' | '-' | '+'
}

pub data Build {
  board: Label,
  layout_version: Label,
  uploaded_at: Moment,
  uploaded_by: Text,  // an engineer's id, or "key:" and a key's id
  blob: attachments.File,
}

pub type State { pub builds: store.Table<Text, Build> = store.Table() }
pub State is store.Tables

pub const database = saved_state.Database<State>.new()

pub State is saved_state.Stored {
  keeps_members = true
  keeps_files = true

  // This runs after every change. If a rule is broken, nothing is saved.
  fn rules(before: State, after: State, edit tx: Tx) {
    State { builds } = after  // A new table won't compile until it's listed here.

    builds_are_kept = builds.all_old_rows(before.builds, _ => false)
    tx.guard_rule("a build is never changed or removed", builds_are_kept)
  }
}
