// Writes numbers, points and lists of lines as the pages show them.
import markup
import ../biquad { Biquad }
import ../filter { Decibels }
import ../roots { Point }

// Four significant digits.
pub fn number(x: F64) -> Text {
  if x == 0.0 { return "0" }
  (digits, exponent) = x.decimal_digits() else panic("the number is finite")
  extra = max("{digits.abs()}".size - 4, 0)
  kept = digits.mul_div(1, 10.pow(extra), :half_even) else panic("a quotient fits")
  "{F64.from_decimal(kept, exponent + extra)}"
}

// Adding zero turns -0 into 0.
pub fn decimals(x: F64, places: u8) -> Text { (x + 0.0).to_fixed(places) }

pub fn percent(share: F64) -> Text { "{number(100.0 * share)}%" }

pub fn decibels(amount: Decibels?) -> Text {
  if amount is some(it) { "{it} dB" } else { "not computed" }
}

pub fn point(at: Point) -> Text {
  if at.im == 0.0 { return decimals(at.re, 8) }
  "{decimals(at.re, 8)} {if at.im < 0.0 { "-" } else { "+" }} {decimals(at.im.abs(), 8)}j"
}

pub fn zeros_of(stage: Biquad) -> List<Text> {
  texts = stage.section.zeros.flat_map(root => root.points()).map(zero => point(zero))
  if texts.is_empty() { ["None"] } else { texts }
}

pub fn lines(texts: [Text]) -> Html { Html.join(texts.map(text => line(text))) }
pub fn line(text: Str) -> Html { "<span class='line'>{text}</span>" }
