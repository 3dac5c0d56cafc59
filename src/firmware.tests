import server/scenarios { anonymous }
import ./filter { Headroom }
import ./form { Fields }
import ./main { with_server }
import ./testing/client { download, lines_of, saved }
import ./testing/forms { baseline, coarse, loud, narrow, silent, tone, unstable }
import ./testing/readers { error_on, sheet_rows }
import ./testing/samples { filter_of }

fn lines_for(poles: Str, zeros: Str, gain: F64, headroom: Headroom) -> List<Text> {
  filter = filter_of(poles, zeros, gain, 8, headroom)
  var writer = sheet(analysis.analyze(filter), filter) else panic("the stages work")
  writer.take_text().lines()[1..].map(line => "{line}")
}

test "a peak that equals the headroom doesn't clip" {
  expect lines_for("0.75", "", 1.0, 12.042) == ["1,64,0,0,-48,0,8,6,12.042,false,false,0.003,false"]
  expect lines_for("0.75", "", 1.0, 12.041) == ["1,64,0,0,-48,0,8,6,12.042,true,false,0.003,false"]
}

test "a word at the format's limit is only marked if it was cut off" {
  expect lines_for("0", "", -2.0, 7) == ["1,-128,0,0,0,0,8,6,6.022,false,false,0.003,false"]
  expect lines_for("0", "", -2.1, 7) == ["1,-128,0,0,0,0,8,6,6.022,false,true,0.427,false"]
}

test "only the stage that saturates is marked" {
  expect lines_for("0.5, 0.5", "0.5, 0.5, ±3j", 0.25, 60) == [
    "1,32,-32,8,-64,16,8,6,-6.019,false,false,8.612,true",
    "2,32,0,127,0,0,8,6,1.885,false,true,8.612,true",
  ]
}

test "the download has each stage's words, in the chosen order" with scenarios {
  with_server(() => {
    // The stage with no poles is paired last, but has to run first.
    path = saved(Fields {
      ..coarse,
      poles: "±0.99j",
      zeros: "±0.5j, 1, -1",
      word_length: "8",
      headroom: "23",
    })

    expect anonymous().get(path).contains("{path}/coefficients.csv")
    sheet = download(path)
    expect sheet.header("content-type").starts_with("text/csv")
    expect sheet.header("content-disposition").contains("coefficients.csv")
    expect sheet.body.lines() == [
      "stage,b0,b1,b2,a1,a2,word_length,fraction_bits,peak_db,clips,saturates,error_db,strays",
      "1,32,0,-32,0,0,8,6,0.001,false,false,2.103,true",
      "2,32,0,8,0,63,8,6,27.605,true,false,2.103,true",
    ]
  })
}

test "the stage that takes a negative gain's sign may run second" with scenarios {
  with_server(() => {
    expect lines_of(saved(Fields {
      ..tone,
      poles: "0.5±0.5j, -0.25",
      gain: "-0.25",
      word_length: "8",
    }))
      == [
        "1,32,0,0,16,0,8,6,-3.521,false,false,0.003,false",
        "2,-32,0,0,-64,32,8,6,-4.577,false,false,0.003,false",
      ]
  })
}

test "the download marks a saturated stage" with scenarios {
  with_server(() => {
    sheet = download(saved(Fields { ..loud, zeros: "-1, -1", word_length: "32", headroom: "40" }))
    expect sheet.body.lines()[1]
      == "1,1073741824,2147483647,1073741824,-805306368,0,32,30,24.084,false,true,0.003,false"
  })
}

test "an unstable or silent filter can't be downloaded" with scenarios {
  with_server(() => {
    for fields in [unstable, silent] {
      path = saved(fields)
      expect download(path).status() == 409
        and not anonymous().get(path).contains("coefficients.csv")
    }
  })
}

test "a design that has strayed can be downloaded, and every row says so" with scenarios {
  with_server(() => {
    expect download(saved(baseline)).body
      .lines()[1]
      .starts_with("1,16311,-32623,16311,-32622,16239,16,14,4.919,false,false,")

    for (fields, strays) in [
      (baseline, true),
      (narrow, true),
      (Fields { ..narrow, tolerance: "4" }, false),
    ] {
      path = saved(fields)
      error = error_on(anonymous().get(path)) else panic("it has an error")
      rows = sheet_rows(download(path))
      expect not rows.is_empty()
        and rows.all(row => row.error_db == "{error}" and row.strays == strays)
    }
  })
}
