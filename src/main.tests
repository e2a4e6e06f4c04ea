// Scenes run the real main on a simulated network, disk and clock.
import server/scenarios
import ./account { joined }  // so that stet eval has it

// Starts the server and runs a scene.
pub fn play(scene: fn()) { play_on(main, scene) }

// The same, but the server has no page to load. That's most of what a short scene costs, so a race
// is tried in many more orders. Its rate limits outlast a restart, so use `play` for a scene with
// one.
pub fn play_without_page(scene: fn()) { play_on(serve_without_page, scene) }

// Runs a scene that starts the server itself. If it also plays the mail relay, `relay` says where.
pub fn play_unstarted(relay: Str? = none, scene: fn()) {
  play_on(main, autostart: false, relay: relay, scene)
}

// Every scene's server has the same first admin, and mails through the relay that's called "smtp"
// unless it's given another.
fn play_on(server: concurrent fn() -> u8, autostart: Bool = true, relay: Str? = none, scene: fn()) {
  settings: [Str] = [
    "ADMIN_EMAIL=admin@example.com",
    "ADMIN_PASSWORD=a-password",
    "SMTP={relay else scenarios.mail_relay_address("smtp")}",
    "MAIL_FROM=app@example.com",
    "SITE_URL=https://app.example",
  ]

  scenarios.run(server, autostart: autostart, settings: settings, scene)
}

fn serve_without_page() -> u8 {
  {
    with saved_state.Store = database.open(state.store_options) {
      people.add_first_admin()
      cores.each(config.core_count(scenarios.port), _ => {
        http.serve(
          "127.0.0.1",
          scenarios.port,
          routes.config(),
          routes.identify,
          backend.error_response,
          store: database.upkeep(),
          router => routes.add(edit router),
        )
      })
    }
  } catch e {
    panic("the server stopped: {e}")
  }

  0
}
