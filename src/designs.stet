// The routes that keep the list of designs.
import error
import markup
import server/http { Anyone, Body, Later, NoLimit, Request, Response }
import server/rules
import server/verbs { Verbs }
import ./form { Fields, Refusal }
import ./layout
import ./state { database }

const designs_per_page = 100
const max_designs = 100_000

pub fn add_routes(edit router: http.Router<()>) {
  router.read("GET /", list)
  router.read("GET /designs/new", new_form)
  router.write("POST /designs", create)
  router.read("GET /designs/:id/edit", edit_form)
  router.write("POST /designs/:id", update)
  router.write("POST /designs/:id/delete", delete)
}

data Cursor is http.Query { from: Text = "" }

fn list(_: Anyone, request: Request, cursor: Cursor) -> Response {
  found = database.read(request, state => {
    state.designs.all()
      .reversed()
      .page(cursor.from, designs_per_page, (id, design) => { some((copy id, copy design.name)) })
  })

  var items = List<Html>()
  for (id, name) in found.items {
    // A name may have nothing to see or click.
    items.push("<li><a href='/designs/{id}'>{name}</a> <a href='/designs/{id}/edit'>Edit</a></li>")
  }

  var body: Html = if items.is_empty() {
    "<p>There are no designs yet.</p>"
  } else {
    "<ul>{items}</ul>"
  }

  if found.next is some(next) { body.add("<p><a href='/?from={next}'>Older designs</a></p>") }
  layout.respond(200, "Designs", "<p><a href='/designs/new'>New design</a></p>{body}")
}

fn new_form(_: Anyone) -> Response {
  layout.respond(200, "New design", Fields.blank().html("/designs"))
}

fn create(_: Anyone<NoLimit>, request: Request, body: Body, posted: Later<Fields>) -> Response {
  fields = form.read(request, body, posted)
  design = fields.design() catch refusal {
    return layout.respond(400, "New design", fields.html("/designs", refusal))
  }

  database.write(request, rules.no_caller(), (state, tx) => {
    if state.designs.size() >= max_designs {
      fail error.conflict("There's no room for another design. Delete one first.")
    }

    id = tx.new_id()
    state.add(id, design, tx.now)
    http.redirect("/designs/{id}")
  })
}

fn edit_form(_: Anyone, request: Request, id: Str) -> Response {
  edit_page(200, id, Fields.of(state.find(request, id)), none)
}

fn edit_page(status: u16, id: Str, fields: Fields, refusal: Refusal?) -> Response {
  layout.respond(
    status,
    "Edit design",
    """
      <nav><a href="/designs/{id}">Show the saved design</a></nav>
      {fields.html("/designs/{id}", refusal)}
      <details><summary>Delete this design</summary>
      <form method="post" action="/designs/{id}/delete">
      {fields.revision_input()}
      <button>Delete it for good</button>
      </form>
      </details>
      """,
  )
}

fn update(
  _: Anyone<NoLimit>,
  request: Request,
  id: Str,
  body: Body,
  posted: Later<Fields>,
) -> Response {
  fields = form.read(request, body, posted)
  edited = fields.design() catch refusal { return edit_page(400, id, fields, refusal) }
  database.write(request, rules.no_caller(), (state, tx) => {
    match state.save_edit(id, edited, fields.revision, tx.now) {
      :saved => http.redirect("/designs/{id}")
      :missing => fail error.not_found()
      :outdated(current) => {
        message = "Someone has saved this design since you opened it. Save again to replace theirs."
        edit_page(409, id, Fields { ..fields, revision: current }, Refusal { message })
      }
    }
  })
}

data Deletion is http.Form { revision: Int? = none }  // of the copy that its page shows

fn delete(_: Anyone<NoLimit>, request: Request, id: Str, deletion: Deletion) -> Response {
  database.write(request, rules.no_caller(), (state, _) => {
    match state.delete(id, deletion.revision) {
      :deleted => http.redirect("/")
      :missing => fail error.not_found()
      :outdated(current) => {
        message = "Someone has saved this design since you opened it, so it wasn't deleted. "
          + "Their version is below. Deleting again will remove it."
        edit_page(409, id, Fields.of(current), Refusal { message })
      }
    }
  })
}
