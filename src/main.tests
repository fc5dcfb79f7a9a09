// Scenes run the real main on a simulated network, disk and clock.
import server/rules
import server/scenarios

// Starts the server and runs a scene.
pub fn play(scene: fn()) {
  settings: [Str] = [
    "ADMIN_EMAIL=chair@example.com",
    "ADMIN_PASSWORD=a-password",
    "SMTP={scenarios.mail_relay_address("smtp")}",
    "MAIL_FROM=app@example.com",
    "SITE_URL=https://app.example",
  ]

  scenarios.run(main_or_forget, settings: settings, scene)
}

fn main_or_forget() -> u8 {
  if Env.get("FORGET") != "yes" { return main() }
  forget() catch e { panic("{e}") }
  0
}

// If no morning mail has been sent, this leaves the data as a release without it would have.
fn forget() {
  with saved_state.Store = database.open(state.store_options) {
    database.change(rules.no_caller(), (db, _) => db.mail_began_at = none)
  }
}
