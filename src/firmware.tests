import ./filter { Headroom }
import ./testing/samples { filter_of }

fn lines_for(poles: Str, zeros: Str, gain: F64, headroom: Headroom) -> List<Text> {
  filter = filter_of(poles, zeros, gain, 8, headroom)
  var writer = sheet(analysis.analyze(filter), filter) else panic("the stages work")
  writer.take_text().lines()[1..].map(line => "{line}")
}

test "a peak that equals the headroom doesn't clip" {
  expect lines_for("0.75", "", 1.0, 12.042) == ["1,64,0,0,-48,0,8,6,12.042,false,false,0.003,false"]
  expect lines_for("0.75", "", 1.0, 12.041) == ["1,64,0,0,-48,0,8,6,12.042,true,false,0.003,false"]
}

test "a word at the format's limit is only marked if it was cut off" {
  expect lines_for("0", "", -2.0, 7) == ["1,-128,0,0,0,0,8,6,6.022,false,false,0.003,false"]
  expect lines_for("0", "", -2.1, 7) == ["1,-128,0,0,0,0,8,6,6.022,false,true,0.427,false"]
}

test "only the stage that saturates is marked" {
  expect lines_for("0.5, 0.5", "0.5, 0.5, ±3j", 0.25, 60) == [
    "1,32,-32,8,-64,16,8,6,-6.019,false,false,8.612,true",
    "2,32,0,127,0,0,8,6,1.885,false,true,8.612,true",
  ]
}
