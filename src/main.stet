// Serves pages that compare a filter's ideal and rounded poles. NOTES.md has the rules that must
// always hold. Nobody signs in, so anyone who can reach the server can change its data.
import cores
import settings
import system
import server/auth
import server/config
import server/http
import server/saved_state
import ./designs
import ./form
import ./layout
import ./state { database }
import ./workbench

// No route adds or edits a design before its post has been checked for unknown fields.
claim before state.State.add(_, _, _, _) inside designs.create { form.read returned _ }
claim before state.State.save_edit(_, _, _, _, _) inside designs.update { form.read returned _ }

fn add_routes(edit router: http.Router<()>) {
  designs.add_routes(edit router)
  workbench.add_routes(edit router)
  router.health("/healthz", () => true)
}

// HOSTS lists the names that the server answers to, and DATA is the folder for its data.
fn main() {
  system.private_file_modes()  // so that this machine's other users can't read what it saves
  host = settings.host("HOST") else "127.0.0.1"
  port = settings.port("PORT") else 8080
  http_config = http.Config { max_body: 65_536 }

  // Check the settings first, since opening the data may upgrade it, and that can't be undone.
  http_config.validate(host)
  with saved_state.Store = database.open() {
    cores.each(config.core_count(port), _ => {
      http.serve(
        host,
        port,
        http_config,
        auth.no_sign_in,
        layout.error_page,
        add_routes,
        store: database.upkeep(),
      )
    })
  }
}
