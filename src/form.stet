// The form in which a design is entered.
import error
import format
import markup
import multipart
import url
import server/http { Body, Later, Request }
import ./filter {
  Decibels, Depth, Filter, Gain, Headroom, Poles, Tolerance, Zeros, default_depth,
  default_tolerance,
}
import ./fixed { WordLength, max_bits, min_bits }
import ./roots { Root }
import ./state { Design, Name }

// Every field is text, so that a refused form can be shown again as it was typed. Each needs an
// input of the same name in `Fields.html`.
pub data Fields is http.Form {
  name: Text = "",
  poles: Text = "",
  zeros: Text = "",
  word_length: Text = "",
  headroom: Text = "",
  gain: Text = "",
  tolerance: Text = "",
  depth: Text = "",
  revision: Int? = none,  // of the design that the form was filled from
}

const field_names = format.names_of<Fields, http.InForm>()

// Fails with 400 if the post has a field that the form doesn't, which `posted` would just drop.
pub fn read(request: Request, body: Body, posted: Later<Fields>) -> Fields {
  unknown = Set.of(names_in(request, body)).keys().filter(name => not field_names.has(name))
  if not unknown.is_empty() {
    fail error.with_field(error.bad_request("the form has no such field"), unknown.join(", "))
  }

  posted.read()
}

fn names_in(request: Request, body: Body) -> List<Text> {
  content_type = request.header("content-type") else ""
  if not multipart.is_form(content_type) {
    return url.parse_query(body.bytes.utf8_lossy()).map(pair => pair.name)
  }

  sent = multipart.read_with_files(content_type, body.bytes)
  sent.fields.all.map(((name, _)) => name) + sent.files.map(file => file.header.field_name)
}

pub data Refusal { message: Text }

pub fn Fields.blank() -> Fields { Fields { word_length: "16", headroom: "6" } }

pub fn Fields.of(design: Design) -> Fields {
  filter = design.filter
  Fields {
    name: design.name,
    poles: roots.format(filter.poles),
    zeros: roots.format(filter.zeros),
    word_length: "{filter.word_length}",
    headroom: as_typed(filter.headroom),
    gain: if filter.gain is some(gain) { "{gain}" } else { "" },
    tolerance: as_typed(filter.tolerance),
    depth: as_typed(filter.depth),
    revision: design.revision,
  }
}

fn as_typed(amount: Decibels) -> Text { amount.text().without_trailing_zeros() }

pub fn Fields.design(self) -> Design {
  name = Name.of(@name.trim()) else fail Refusal { message: "The name needs 1 to 100 characters." }
  zeros = read_roots("Zeros", @zeros)
  poles = Poles.of(read_roots("Poles", @poles))
    else fail Refusal { message: "Every pole has to be inside the unit circle." }

  if poles.is_empty() and zeros.is_empty() {
    fail Refusal { message: "A design needs at least one pole or zero." }
  }

  word_length = read_word_length(@word_length.trim())
    else fail Refusal { message: "The word length has to be {min_bits} to {max_bits} bits." }

  headroom = read_headroom(@headroom.trim())
    else fail Refusal { message: "The headroom has to be 0 to 1000 dB, with up to three decimals." }

  gain = read_gain(@gain.trim())
  if gain is none and not @gain.is_blank() {
    fail Refusal { message: "The gain has to be blank, or a number within ±1000000 that isn't 0." }
  }

  tolerance = read_tolerance(@tolerance.trim()) else fail Refusal {
    message: "The tolerance has to be blank, or 0.01 to 100 dB, with up to three decimals.",
  }

  depth = read_depth(@depth.trim()) else fail Refusal {
    message: "The depth has to be blank, or 1 to 120 dB, with up to three decimals.",
  }

  Design { name, filter: Filter { poles, zeros, word_length, headroom, gain, tolerance, depth } }
}

fn read_roots(label: Str, text: Str) -> Zeros {
  roots.parse(text) catch problem { fail Refusal { message: "{label}: {problem.message()}" } }
}

fn read_word_length(text: Str) -> WordLength? { WordLength.of(try text.to_int()) }
fn read_headroom(text: Str) -> Headroom? { Headroom.of(try Decibels.read(text)) }
fn read_gain(text: Str) -> Gain? { Gain.of(try text.to_float()) }

fn read_tolerance(text: Str) -> Tolerance? {
  if text.is_empty() { default_tolerance } else { Tolerance.of(try Decibels.read(text)) }
}

fn read_depth(text: Str) -> Depth? {
  if text.is_empty() { default_depth } else { Depth.of(try Decibels.read(text)) }
}

// A form that was sent with no revision comes back with none, since 0 is a real one.
pub fn Fields.revision_input(self) -> Html {
  value = if @revision is some(revision) { "{revision}" } else { "" }
  "<input type=\"hidden\" name=\"revision\" value=\"{value}\">"
}

pub fn Fields.html(self, action: Href, refusal: Refusal? = none) -> Html {
  notice: Html = if refusal is some(why) {
    "<p class='notice bad' role='alert'>{why.message}</p>"
  } else {
    ""
  }

  """
    {notice}
    <form method="post" action="{action}" class="design">
    {@revision_input()}
    <label>Name <input name="name" value="{@name}" required></label>
    <p>Put each root on a line, or separate them with commas. Write a conjugate pair as
    <code>0.9±0.3j</code> or <code>0.9+-0.3j</code>, or list both of its roots.</p>
    <div class="row">
    <label>Poles <textarea name="poles" rows="10">{@poles}</textarea></label>
    <label>Zeros <textarea name="zeros" rows="10">{@zeros}</textarea></label>
    </div>
    <div class="row">
    <label>Word length, in bits <input name="word_length" value="{@word_length}" required></label>
    <label>Headroom, in dB <input name="headroom" value="{@headroom}" required></label>
    <label>Gain (blank for a peak of 0 dB) <input name="gain" value="{@gain}"></label>
    </div>
    <p>The tolerance is how far rounding may move the filter's gain, at any frequency, before you're
    warned. The depth is how far under the ideal filter's peak you care: a gain that's lower than
    that counts as being at that level.</p>
    <div class="row">
    <label>Tolerance, in dB (blank for {as_typed(default_tolerance)}) <input name="tolerance" value="{@tolerance}"></label>
    <label>Depth, in dB (blank for {as_typed(default_depth)}) <input name="depth" value="{@depth}"></label>
    </div>
    <button>Save</button>
    </form>
    """
}
