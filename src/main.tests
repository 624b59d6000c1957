// Starts the real server on a simulated network, disk and clock, for the tests in scenes/. These
// helpers are here because they need main.stet's private names.
import server/scenarios

// Everyone's first password is their name and then " password".
pub fn settings_for(name: Str) -> List<Text> {
  ["ADMIN_NAME={name}", "ADMIN_PASSWORD={name} password"]
}

pub fn with_program(program: concurrent fn() -> u8, admin: Str = "admin", scene: fn()) {
  scenarios.run(program, settings: settings_for(admin).map(setting => setting[..]), scene)
}

pub fn with_server(admin: Str = "admin", scene: fn()) { with_program(main, admin, scene) }

// Adds the admin as the program did before it numbered them, if the name starts with "old".
pub fn serve_with_old_admins() -> u8 {
  {
    if (Env.get("ADMIN_NAME") else "").starts_with("old") {
      with saved_state.Store =
          saved_state_disk.open(database, saved_state.Options { files: quota }) {
        members.add_admin_from_env("ADMIN_NAME", "ADMIN_PASSWORD", database, 1)
        database.close()
      }
    }

    serve(quota)
  } catch _ {
    return 1
  }

  0
}

pub fn serve_with_small_quota() -> u8 {
  small = attachments.Options { max_bytes_per_owner: 100, max_files_per_owner: 3 }
  serve(small) catch _ { return 1 }
  0
}
