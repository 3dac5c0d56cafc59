// A design's poles or zeros, and the text that they're written in.
import json { Json }

// Sixteen stages' worth. The search for an ordering doubles in cost with each stage.
pub const max_roots = 32

// A real or an imaginary part. The limit keeps every response far from overflow.
pub type Part = F64 where -1e6 <= it <= 1e6

// A complex root always comes with its conjugate, so that the coefficients are real.
pub type Root = real(Part) | conjugates(Part, Part)
pub Root is Json

// One place in the z-plane.
pub data Point { re: F64, im: F64 }

pub type Problem = unreadable(Text) | too_large(Text) | no_conjugate(Point) | too_many

pub fn Root.count(self) -> Int {
  if self is :real(_) { 1 } else { 2 }
}

pub fn Root.points(self) -> List<Point> {
  match self {
    :real(re) => [Point { re, im: 0.0 }]
    :conjugates(re, im) => [Point { re, im }, Point { re, im: -im }]
  }
}

// The root itself, or the one of its conjugates that's above the real axis.
pub fn Root.upper(self) -> Point {
  match self {
    :real(re) => Point { re, im: 0.0 }
    :conjugates(re, im) => Point { re, im: im.abs() }
  }
}

pub fn Root.radius(self) -> F64 { @upper().radius() }

pub fn Point.radius(self) -> F64 { (@re * @re + @im * @im).sqrt() }

pub fn Point.distance(self, other: Point) -> F64 { (@re - other.re).hypot(@im - other.im) }

pub fn Problem.message(self) -> Text {
  match self {
    :unreadable(entry) => "\"{entry}\" isn't a number such as -0.5, 0.9+0.3j or 0.9±0.3j."
    :too_large(entry) => "\"{entry}\" has a part that's larger than a million."
    :no_conjugate(point) => {
      sign = if point.im < 0.0 { "-" } else { "+" }
      "{point.re}{sign}{point.im.abs()}j has no conjugate. List that too, or write ± for both."
    }
    :too_many => "There can be at most {max_roots}, counting conjugates."
  }
}

// Writes roots as `parse` reads them, with nothing lost.
pub fn format(roots: [Root]) -> Text {
  lines = roots.map(root => match root {
    :real(re) => "{re}"
    :conjugates(re, im) => "{re}±{im}j"
  })

  lines.join("\n")
}

const separators = ascii_set(",;\r\n")

// Reads roots that are separated by commas, semicolons or lines. A complex root's conjugate has to
// be listed too, since adding it silently would double the roots of a list that has both.
pub fn parse(text: Str) -> List<Root> {
  var roots = List<Root>(), unmatched = List<Point>()
  for entry in text.split_in(separators) {
    if entry.is_blank() { continue }
    for point in parse_entry(entry.trim()) {
      if point.im == 0.0 {
        roots.push(:real(point.re))
      } else if unmatched.find(Point { re: point.re, im: -point.im }) is some(at) {
        _ = unmatched.remove(at)
        roots.push(:conjugates(point.re, point.im.abs()))
      } else {
        unmatched.push(point)
      }
    }

    if roots.sum(root => root.count()) + unmatched.size > max_roots { fail Problem.too_many }
  }

  if unmatched.first() is some(point) { fail Problem.no_conjugate(point) }
  roots
}

// Returns one point, or two for an entry with ± or +-.
fn parse_entry(entry: Str) -> List<Point> {
  text = entry.replace("±", "+-")
  body = text.strip_suffix("j")
    else text.strip_suffix("i")
    else return [Point { re: parse_part(text, entry), im: 0.0 }]

  (real, imaginary) = split_at_sign(body)
  re = if real.is_blank() { 0.0 } else { parse_part(real, entry) }
  sign_count = imaginary.skip(0, sign_bytes)
  digits = imaginary[sign_count..].trim()
  if digits.skip(0, sign_bytes) > 0 { fail Problem.unreadable(entry) }
  im = parse_part(digits, entry)
  match imaginary[..sign_count] {
    "" | "+" => [Point { re, im }]
    "-" => [Point { re, im: -im }]
    "+-" => [Point { re, im }, Point { re, im: -im }]
    else => fail Problem.unreadable(entry)
  }
}

const sign_bytes = ascii_set("+-")

// Splits "1e-3+-2e-3" before the signs of its imaginary part.
fn split_at_sign(body: Str) -> (Str, Str) {
  for at in 1..body.size {
    is_new_sign = body[at] is '+' | '-' and body[at - 1] is not 'e' | 'E' | '+' | '-'
    if is_new_sign { return (body[..at], body[at..]) }
  }

  ("", body)
}

fn parse_part(text: Str, entry: Str) -> Part {
  number = text.trim().to_float() else fail Problem.unreadable(entry)
  Part.of(number) else fail Problem.too_large(entry)
}
