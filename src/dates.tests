// The download's date, and when a build that sends it back gets 304.
import tasks
import time
import server/scenarios { Reply, anonymous, move_clock, power_loss, start, wait }
import ./form { Fields }
import ./main { with_server }
import ./testing/client {
  a1_of, date_on, dated_tone, delete_with, download, open_editor, save_from, saved, server_time,
  submit,
}
import ./testing/forms { TonePole, coarse, lowpass, silent, tone }

with scenarios

// Saves an edit from the current copy, with 3 s before and after it.
fn edit_at_leisure(path: Str, fields: Fields) {
  wait(3s)
  expect save_from(open_editor(path), path, fields).status() == 303
  wait(3s)
}

fn download_since(path: Str, since: Str, method: Str = "GET") -> Reply {
  anonymous().with_header("if-modified-since", since).call(method, "{path}/coefficients.csv", "")
}

fn status_since(path: Str, since: Moment) -> Int {
  download_since(path, time.format_http(since)).status()
}

// Fetches as a build does, and returns the copy that it then has.
fn refreshed(path: Str, held: Reply) -> Reply {
  reply = download_since(path, held.header("last-modified"))
  if reply.status() == 304 { return held }
  expect reply.status() == 200
  reply
}

test "the download says when its design was added or last edited, and no page does" {
  with_server(() => {
    added = server_time()
    path = saved(tone)
    wait(3s)
    expect added - 1s < date_on(download(path)) <= added + 1s
    expect download(path).header("cache-control") == "private, no-store"

    for fields in [tone, Fields { ..tone, name: "Renamed" }] {
      edited = server_time() + 3s
      edit_at_leisure(path, fields)
      expect edited < date_on(download(path)) < edited + 2s
    }

    for page in ["/", path, "{path}/edit", "{path}/stages/1", "{path}/word-lengths"] {
      expect not anonymous().get(page).header_text.lower_ascii().contains("last-modified")
    }
  })
}

test "quick edits, and one after the clock is set back, each get a later date" {
  with_server(() => {
    path = saved(tone)
    var date = date_on(download(path))
    for revision in 0..4 {
      if revision == 3 { move_clock(-1h) }
      expect submit(path, Fields { ..tone, revision }).status() == 303
      expect date_on(download(path)) == date + 1s
      date += 1s
    }
  })
}

test "a build that has the download gets 304 and no body" {
  with_server(() => {
    (path, date) = dated_tone()
    expect download(path).body.lines()[1].starts_with("1,16384,0,0,-8192,0,16,14,")
    for since in [date, server_time(), date + 240h] {
      for method in ["GET", "HEAD"] {
        reply = download_since(path, time.format_http(since), method)
        expect reply.status() == 304 and reply.body == "" and date_on(reply) == date
        expect reply.header("cache-control") == "private, no-store"
      }
    }

    for old_style in ["Tuesday, 02-Mar-27 09:00:00 GMT", "Tue Mar  2 09:00:00 2027"] {
      expect download_since(path, old_style).status() == 304
    }

    expect anonymous().with_header("if-modified-since", time.format_http(date)).get(path).status()
      == 200
  })
}

test "with an earlier date, or what isn't a date, the download is sent whole" {
  with_server(() => {
    (path, date) = dated_tone()
    (whole, written) = (download(path).body, time.format_http(date))
    earlier = [date - 1h, date - 1s].map(it => time.format_http(it))
    for since in earlier
        + ["yesterday", "", "{written}, {written}", "Wed, 31 Feb 2099 00:00:00 GMT"] {
      reply = download_since(path, since)
      expect reply.status() == 200 and reply.body == whole and date_on(reply) == date
      expect download_since(path, since, "HEAD").status() == 200
    }

    for name in ["if-none-match", "if-match"] {
      reply = anonymous().with_header(name, each("*", `"tag"`)).get("{path}/coefficients.csv")
      expect reply.status() == 200 and reply.body == whole
    }
  })
}

test "reading, other designs, refused changes and a restart leave the date alone" {
  with_server(() => {
    (path, date) = dated_tone()
    for page in ["", "/edit", "/stages/1", "/word-lengths"] {
      expect anonymous().get("{path}{page}").status() == 200
    }

    edit_at_leisure(saved(lowpass), coarse)
    expect submit(path, Fields { ..tone, word_length: "33", revision: 0 }).status() == 400
    expect submit(path, Fields { ..tone, revision: 7 }).status() == 409
    expect delete_with(path, "7").status() == 409
    power_loss()
    start([])
    wait(3s)
    expect date_on(download(path)) == date and status_since(path, date) == 304
  })
}

test "after an edit, even of the name alone, the old date gets the whole download" {
  with_server(() => {
    (path, first) = dated_tone()
    var date = first
    for name in ["Tone", "Renamed"] {
      edit_at_leisure(path, Fields { ..tone, name, poles: "0.25" })
      reply = download_since(path, time.format_http(date))
      expect reply.status() == 200 and date_on(reply) > date
      expect reply.body.lines()[1].starts_with("1,16384,0,0,-4096,0,16,14,")
      date = date_on(reply)
      expect status_since(path, date) == 304
    }
  })
}

test "a design that doesn't work or is missing never gets 304" {
  with_server(() => {
    (path, _) = dated_tone()
    edit_at_leisure(path, each(Fields { ..tone, poles: "0.99", word_length: "4" }, silent))
    method = each("GET", "HEAD")
    dates = [server_time(), server_time() + 240h].map(it => time.format_http(it))
    expect dates.all(since => download_since(path, since, method).status() == 409)
    expect delete_with(path, "1").status() == 303
    expect dates.all(since => download_since(path, since, method).status() == 404)
  })
}

test "a build that goes by the time of its fetch sees an edit from the same second" {
  with_server(() => {
    (path, _) = dated_tone()
    wait(server_time().round_up(1s) - server_time())
    fetched = server_time()
    expect submit(path, Fields { ..tone, poles: "0.25", revision: 0 }).status() == 303
    expect server_time().seconds() == fetched.seconds()
    wait(3s)
    expect status_since(path, fetched) == 200
  })
}

type BuildStep =
  | save(TonePole)
  | save_from_older(TonePole)
  | fetch
  | pause
  | clock_back
  | clock_on
  | lose_power

type BuildSteps = List<BuildStep> where it.size <= 16

test "a build is sent the download just when there's been a save since its copy" (
  steps: BuildSteps,
) {
  with_server(() => {
    path = saved(tone)
    var held = download(path), held_revision = 0, revision = 0, kept = TonePole.middle
    for step in steps {
      match step {
        :save(pole) => {
          expect submit(path, Fields { ..tone, poles: pole.typed, revision }).status() == 303
          revision += 1
          kept = pole
        }
        :save_from_older(pole) => {
          older = Fields { ..tone, poles: pole.typed, revision: revision - 1 }
          expect submit(path, older).status() == 409
        }
        :fetch => {
          held = refreshed(path, held)
          held_revision = revision
          expect held.body.contains(",{kept.a1},")
        }
        :pause => wait(700ms)
        :clock_back => move_clock(-1h)
        :clock_on => move_clock(1h)
        :lose_power => {
          power_loss()
          start([])
        }
      }

      expect status_since(path, date_on(held)) == if held_revision == revision { 304 } else { 200 }
    }
  })
}

test "builds that fetch during edits aren't left with an earlier version" {
  with_server(() => {
    path = saved(tone)
    copies = simulate(only: [], () => {
      tasks.map_index(3, i => {
        if i == 0 {
          for revision, poles in ["0.75", "0.25"] {
            expect submit(path, Fields { ..tone, poles, revision }).status() == 303
          }
        }

        refreshed(path, download(path))
      })
    })

    for held in copies { expect refreshed(path, held).body.contains(",-4096,") }
  })
}

test "whatever fails, the date changes just when the design does" {
  with_server(() => {
    (path, date) = dated_tone()
    _ = simulate(() => submit(path, Fields { ..tone, poles: "0.25", revision: 0 }))
    expect status_since(path, date) == if a1_of(path) == -8192 { 304 } else { 200 }
  })
}
