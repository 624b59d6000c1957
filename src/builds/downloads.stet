// The route that sends a build's blob back.
import error
import server/attachments
import server/http { Request, SignedIn }
import server/verbs { Verbs }
import ../accounts { refuse_if_removed }
import ../state { database }
import ./damage { refuse_if_damaged }

pub fn add_routes(edit router: http.Router<Text>) {
  router.stream("GET /builds/:id/blob", download)
}

fn download(caller: SignedIn<Text>, edit out: http.Stream, request: Request, id: Str) {
  refuse_if_removed(caller.id)
  build = database.read(request, state => error.found(state.builds.get(id)))

  // `attachments.send` only finds damage when it gets there, which may be after it has sent 200.
  refuse_if_damaged(build.blob)
  name = "{build.board}-{id}.bin"
  attachments.send(
    request,
    database.upload_folder(),
    build.blob,
    "application/octet-stream",
    name,
    edit out,
  )
}
