# Pole Zero Workbench Pages

This HTTP service is for engineers who put a digital filter on a small fixed-point processor. You give it the filter's poles and zeros, and it pairs them into second-order stages, rounds their coefficients, and puts them in the order with the lowest peak gain. Its pages show how far rounding moves each pole, whether any stage clips, and how many bits you need. Your firmware's build can then fetch the coefficients as CSV.

## Running it

    stet build
    tmp/main

It listens on http://127.0.0.1:8080, unless you set `HOST` or `PORT`, and keeps its data in the folder `data`, unless you set `DATA`. There are no accounts, so anyone who can reach it can read and change every design.

## From a design to its coefficients

You can do all of this in a browser. To do it with curl, run these commands in order, in a second terminal.

**1. Save a design.** This one is a 0.5 Hz high-pass filter for a 500 Hz signal, with 16-bit words. Its headroom lets a stage's output peak at up to 6 dB. `%2B-` is `+-`, which gives a conjugate pair.

    filter='name=Baseline&poles=0.99555712%2B-0.00442323j&zeros=1,1&gain=0.99556697&headroom=6'
    design=$(curl -sf -o /dev/null -w '%{redirect_url}' http://127.0.0.1:8080/designs -d "$filter&word_length=16")

**2. Read its page,** whose address is now in `$design`. It has a row for each stage, and marks the one that needs more bits first. This prints the verdicts at its top:

    curl -sf "$design" | sed -n '/notice/s/<[^>]*>//gp'

```text
Not within tolerance. The error is 20.732 dB, and is worst at the frequency 0.000317.
Every node is within the headroom.
```

The *error* is the most that rounding moves the filter's gain, at any frequency, and frequencies are shares of the sample rate. Here it's far over the tolerance, because the rounded filter passes DC. A *node* is a stage's output.

Peaks are for steady tones. A step or other sudden change can go higher. So a design that fits can still clip: a high-pass filter that peaks at 0 dB turns a step from 1 to -1 into about 6 dB.

**3. Find a word length that passes.** One passes if the filter works, fits the headroom and is within tolerance. A filter *works* unless rounding leaves a stage unstable, with a pole on or outside the unit circle, or silent, with b0, b1 and b2 all 0.

    curl -sf "$design/word-lengths" | grep -o 'The shortest[^<]*'

```text
The shortest word length that passes is 19 bits.
```

A longer word can be worse, and here the page adds that 22, 23 and 24 bits don't pass. So check the row of the length that you'll use.

**4. Save it with 19 bits.** An edit sends the whole design again, with the revision that it replaces.

    curl -sf "$design" -d "$filter&word_length=19&revision=0"

**5. Fetch the coefficients.** There's a row for each stage, in the order that they run.

    curl -sf "$design/coefficients.csv"

```text
stage,b0,b1,b2,a1,a2,word_length,fraction_bits,peak_db,clips,saturates,error_db,strays
1,130491,-260982,130491,-260979,129912,19,17,0.001,false,false,0.231,false
```

A word stands for `word / 2^fraction_bits`, and a stage computes `y[n] = b0 x[n] + b1 x[n-1] + b2 x[n-2] - a1 y[n-1] - a2 y[n-2]`. A filter that doesn't work gets 409, but any other can be downloaded, so a build should check the three flags. `clips` says that the stage's peak is over the headroom, `saturates` that a coefficient was too large for its word, and `strays` that the whole filter's error, `error_db`, is over the tolerance.

## Fetching from a build

A build can run this every time. It leaves coefficients.csv alone until the design is saved again.

    (
      scratch=$(mktemp -d coefficients.XXXXXX) || exit
      trap 'rm -rf "$scratch"' EXIT
      new=$scratch/new
      code=$(curl -sf -R -z coefficients.csv -o "$new" -w '%{http_code}' "$design/coefficients.csv") || exit
      if [ "$code" = 304 ]; then exit 0; fi
      [ "$code" = 200 ] && [ -s "$new" ] && sync "$new" && mv "$new" coefficients.csv
    )

`-R` gives the file the design's date, which is the download's `Last-Modified`, and `-z` sends that back as `If-Modified-Since`. Keep the `-R`, or the file gets the time of the fetch, which can hide an edit that was made meanwhile.

The download goes into a scratch folder, and only replaces your file once it's whole. So a fetch that fails, because the connection drops, the disk is full, or the design is missing or doesn't work, leaves your file as it was, or absent, and the next starts afresh. One that's killed may leave its scratch folder, which you can delete.

- The file's time is all that's compared, so delete the file if it came from anywhere else, such as a checkout or another design. Delete it too after the server's data is restored from a backup, which takes the dates back.
- The file's time is the save's, which can be earlier than what your build last compiled, if the save came during that build. `make` would miss that, unless you copy the file when it differs, and depend on the copy: `cmp -s coefficients.csv used.csv || { cp coefficients.csv used.new && mv used.new used.csv; }`.
- An edit is dated at the next whole second, and no two versions of a design share a date. So edits that come faster than one a second put the date ahead of the clock for a while.
- A design that was saved before there were dates is sent whole every time, until its next edit. Saving it unchanged will do.

## Fine print

| Route | What it does |
|-|-|
| `GET /` | Lists the designs, newest first, each with an "Edit" link |
| `GET /designs/new`, `POST /designs` | Adds a design, up to 100,000 of them |
| `GET /designs/ID` | Shows all of its stages, and its verdicts |
| `GET /designs/ID/stages/N` | Shows one stage's poles, sensitivities, coefficients and response |
| `GET /designs/ID/word-lengths` | Compares the word lengths from 2 to 32 bits |
| `GET /designs/ID/coefficients.csv` | Sends the coefficients |
| `GET /designs/ID/edit`, `POST /designs/ID` | Edits it |
| `POST /designs/ID/delete` | Deletes it |

- **The form** has the fields `name`, `poles`, `zeros`, `word_length`, `headroom`, `gain`, `tolerance`, `depth` and `revision`. Any other, such as `zeroes`, gets 400 and a page that names it. A field that's left out counts as blank, in an edit too. With a blank gain, the ideal filter is scaled to peak at 0 dB.
- **The tolerance and the depth** are 0.5 dB and 20 dB if they're blank. In measuring the error, a gain that's more than the depth under the ideal filter's peak counts as being at that *floor*.
- **A reported error** is never under the true one, and is at most 0.01 dB over it, so even a filter that rounding doesn't change gets about 0.003 dB. Only a working stage's own error can be further over, when another stage is unstable because of a complex pole within 1e-16 of the unit circle.
- **A reported peak** is never under the true one, and is less than 0.002 dB over it. It's compared with the headroom with no allowance, so even a plain wire is said to clip by 0.001 dB at a headroom of 0.
- **A number** is the nearest float to what was typed, so a tie in decimals may not be one. At 5 bits, the poles `0.1±0.55j` get an a2 of 3, though 0.3125 is halfway between the words 2 and 3.
- **A table of word lengths** for 16 stages takes up to about 8 s the first time. Many tables at once may slow a large design's first page or download.

An edit or a delete needs the design's revision, which starts at 0 and goes up by one with each edit. With any other, or none, the answer is 409 and nothing changes. This reads it from the edit page, and deletes the example:

    revision=$(curl -sf "$design/edit" | sed -n 's/.*name="revision" value="\([0-9]*\)".*/\1/p' | head -1)
    curl -sf "$design/delete" -d revision="$revision"

NOTES.md has the rules that must always hold, the limits on a design, and the other choices that were made where SPEC.md is silent.

## What's proved

The proofs are about the calculations and the rules for saving, and none says that a request can't fail. Below, a peak or an error is the one that's reported.

Of the stages:

- They hold every pole and zero exactly as often as the design does, with at most two of each in a stage, and there are no more stages than the design needs.
- A zero pair only misses a nearer pole pair if that one has zeros that are at least as near. In a tie, a match with as many zeros as poles beats one without. If a design has as many zeros as poles, and its zeros are all the same real number, every stage has as many zeros as poles.
- Each stage's ideal coefficients come from its own roots, in floating point. Every stage has the same share of the gain, and just one takes a negative gain's sign.
- Each word is the nearest to its ideal coefficient, or the even one at a tie. It saturates and never wraps.
- A filter gets an ordering just when it works, and no ordering has a lower peak. Each node's peak comes from just the stages up to it, and the design fits just when all of those are within the headroom.
- "Needs more bits first." marks a stage that doesn't work, if there's one. Otherwise no stage's error is over both 0.01 dB and the marked stage's. A stage with exact words and an error of 0.01 dB or less is never marked, and there's a mark unless every stage is like that.

Of the download and the table of word lengths:

- The download has rows just when the filter works. Each has its stage's own words and peak, and the filter's error, and its three flags mean just what step 5 says.
- A 304 only comes after the design has been found and its CSV made, and then just when it has a date and `If-Modified-Since` is at or after that.
- The table has a row for each length from 2 to 32, with the error, the peak and the verdicts that saving that length would give. A row passes just when the filter works, fits and is within tolerance.
- The length that's named passes, no shorter one does, and just the longer ones that fail are listed. If none passes, the shortest that's within tolerance is named, if there's one.

Of the saved designs, taking it on trust that the store keeps what it's given:

- A valid edit is saved, or a design deleted, just when that was asked from the current revision, and otherwise nothing changes. Adding, editing or deleting a design changes no other.
- A new design is dated at the second in which it's added. Every edit raises the revision, and is dated at the next whole second, or a second after the old date if that's later. Restoring a backup takes both back.
- No design is added or edited until its post has passed the check for unknown fields.

## What's only tested

- **Measuring a peak or an error** is only tested, against closed forms, dense grids, tones that are run through the stages, and 60-digit sums. So it isn't proved that the true peaks of a design that fits are within the headroom, or that one within tolerance is so at every frequency.
- **Getting a design in and its results out** is only tested. That covers reading the form and the headers, finding unknown fields, refusing a design that's missing or doesn't work, handing the right design to the proved code, and writing the pages and the CSV.
- **In pairing,** two pairs are as near as their nearest roots. The distance between two roots, which real roots make a pair, and a mix of zeros at 0 and -0 are only tested.
- **In rounding,** it's only tested that the stages multiply out to your filter and its gain, that the proof's scaling by a power of two loses nothing, and that a coefficient that doesn't saturate moves by at most half a step.
- **The rounded poles,** their sensitivities and their margins at risk are only tested, and so is which of several equal stages gets the mark.
- **Each curve of a chart** is tested to show a zero's dip to within 1 dB, or to reach the chart's bottom.
- **Responses and tables** are tested to be reused until the filter changes, and never afterward. The slowest table has to take under 20 s, and hold up no other page.
- **Saved designs** are tested to survive crashes, disk faults, and edits and deletes at the same time, and to keep their dates across a restart. Those from before there were tolerances, depths or dates still open. The limits on a design are checked as it's saved, and a test reaches the 100,000th with many clients at once.
- **The fetch** is tested never to leave part of a download, with the reply cut at every byte, a full disk, a kill, or two fetches at once. A power cut isn't tried.

`stet prove --thorough` checks the proofs. `stet test --thorough --scripts` runs the tests, and the curl commands on this page.
