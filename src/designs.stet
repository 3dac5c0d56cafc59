// The routes that keep the list of designs.
import markup
import server/http { Anyone, Request, Response }
import server/verbs { Verbs }
import ./layout
import ./state { database }

const designs_per_page = 100

pub fn add_routes(edit router: http.Router<()>) { router.read("GET /", list) }

data Cursor is http.Query { from: Text = "" }

fn list(_: Anyone, request: Request, cursor: Cursor) -> Response {
  found = database.read(request, state => {
    state.designs.all()
      .reversed()
      .page(cursor.from, designs_per_page, (id, design) => { some((copy id, copy design.name)) })
  })

  var items = List<Html>()
  for (id, name) in found.items { items.push("<li><a href='/designs/{id}'>{name}</a></li>") }
  var body: Html = if items.is_empty() {
    "<p>There are no designs yet.</p>"
  } else {
    "<ul>{items}</ul>"
  }

  if found.next is some(next) { body.add("<p><a href='/?from={next}'>Older designs</a></p>") }
  layout.respond(200, "Designs", body)
}
