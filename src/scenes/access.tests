// What each kind of caller can reach, tried on every route.
import server/access_test { Customer }
import server/request_search
import server/scenarios { anonymous }
import server/two_worlds
import ../blobs { value }
import ../main { with_server }
import ./client { add_engineer, compare, create_key, log_in, machine_with, send_layout, upload }
import ./samples { falcon_layout }

with scenarios

// Uploading is left out, since a machine that sends the same bytes is meant to get that build.
test "neither a guest nor a build machine can tell that a build exists" {
  set_time_limit(5m)
  two_worlds.run(
    with_server,
    worlds => {
      admin = log_in("admin")
      machine = machine_with(create_key(admin))
      _ = worlds.secretly(
        owner: admin,
        outsiders: [machine, anonymous()],
        () => upload(admin, value(1, "secret")),
      )

      worlds.also_get(["/builds?board=falcon"])
    },
    except: ["POST /builds"],
  )
}

// The next two tests find each route by themselves, and start from the requests that this sends.
fn set_up_customer(name: Str) -> Customer {
  admin = log_in("admin")
  _ = add_engineer(admin, name)
  (engineer, machine) = (log_in(name), machine_with(create_key(admin)))
  _ = compare(
    engineer,
    upload(engineer, value(1, name), name),
    upload(machine, value(2, name), name),
  )
  page = "/builds?limit=1"
  _ = engineer.get("{page}&from={engineer.get(page).text_at("next")}")
  _ = send_layout(engineer, falcon_layout, name)
  _ = engineer.get("/layouts?board={name}&layout_version=1&revision=1")
  Customer {
    people: [engineer, machine],
    staff: [admin],
    staff_only: ["/keys/*", "POST DELETE /engineers/*"],
    refused: [(machine, "GET DELETE /* except /healthz")],
  }
}

test "guests see nothing, and each role keeps to its routes" {
  set_time_limit(5m)
  access_test.run(with_server, set_up_customer, [:shared("/*")])
}

test "no sequence of requests breaks a rule" (seed: request_search.Seed) {
  set_time_limit(5m)
  request_search.run(with_server, seed, set_up_customer)
}
