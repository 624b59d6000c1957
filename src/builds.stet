// The routes for uploading builds and reading them back.
import error
import json { Json }
import multipart
import server/attachments
import server/http { Created, SignedIn }
import server/rules
import server/verbs { Verbs }
import ./state { Build, Label, database }

const max_blob_bytes = 1 << 20

// This leaves room for the form's fields and boundaries.
const upload_options = http.Options { max_body: max_blob_bytes + 65_536 }

pub fn add_routes(edit router: http.Router<Text>) {
  router.with(upload_options, group => group.write("POST /builds", upload))
}

data Summary is Json {
  id: Text,
  board: Text,
  layout_version: Text,
  uploaded_at: Moment,
  uploaded_by: Text,
  size: Size,
  sha256: Text,
}

fn summary_of(id: Str, build: Build) -> Summary {
  Summary {
    id,
    board: build.board,
    layout_version: build.layout_version,
    uploaded_at: build.uploaded_at,
    uploaded_by: build.uploaded_by,
    size: build.blob.blob.size,
    sha256: build.blob.sha256,
  }
}

fn label_in(form: multipart.Form, name: Str) -> Label {
  text = error.check_field(name, form.fields.get(name), "is required")
  error.check_field(name, Label.of(text), "must be 1 to 100 letters, digits or any of . _ - +")
}

fn upload(caller: SignedIn<Text>, form: multipart.Form) -> Created<Summary> {
  (board, layout_version) = (label_in(form, "board"), label_in(form, "layout_version"))
  blob = error.check_field("blob", form.file("blob"), "must be a file").content
  if blob.size > max_blob_bytes { fail error.new(413, "A blob may have at most 1 MiB.") }

  (by, folder) = (rules.caller(caller), database.upload_folder())
  Created(attachments.create_many(by, caller.id, folder, [blob], database, (state, tx, files) => {
    id = tx.new_id()
    build = Build {
      board,
      layout_version,
      uploaded_at: tx.now,
      uploaded_by: tx.user_id,
      blob: files[0],
    }

    state.builds.insert(id, build)
    summary_of(id, build)
  }))
}
