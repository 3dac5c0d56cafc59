# Pole Zero Workbench Pages

An HTTP service that shows what rounding to fixed point does to a digital filter. Save a design's poles, zeros, word length and headroom. The service pairs them into second-order stages, rounds the coefficients, and puts the stages in the order with the lowest peak gain. Its pages compare each stage's ideal and rounded poles and say which stage needs more bits, whether the rounded filter is still within your tolerance, and which word length it needs. The coefficients can be downloaded as CSV.

## Running it

    stet build
    tmp/main

Then open http://127.0.0.1:8080. `HOST` and `PORT` say where it listens, and `DATA` is the folder for its data, which is `data` by default. There are no accounts, so anyone who can reach it can read and change every design.

A script can post the same form as a browser:

    design=$(curl -s -o /dev/null -w '%{redirect_url}' http://127.0.0.1:8080/designs \
      -d name=Lowpass -d word_length=16 -d headroom=6 \
      --data-urlencode 'poles=0.8±0.4j, 0.7±0.15j' --data-urlencode 'zeros=-1, -1, 0.28±0.96j')
    curl -sf "$design/coefficients.csv"

A field that the form doesn't have, such as `zeroes`, gets 400 and a page that names it, and nothing is saved. An edit replaces the whole design, so a field that's left out counts as blank.

The second command prints a row for each stage, in the order that they run:

    stage,b0,b1,b2,a1,a2,word_length,fraction_bits,peak_db,clips,saturates,error_db,strays
    1,1000,-560,1000,-26214,13107,16,14,-1.422,false,false,0.007,false
    2,1000,2000,1000,-22938,8397,16,14,-0.003,false,false,0.007,false

A word stands for `word / 2^fraction_bits`, and a stage computes `y[n] = b0 x[n] + b1 x[n-1] + b2 x[n-2] - a1 y[n-1] - a2 y[n-2]`. A build should look at `clips`, `saturates` and `strays`, since such a design can still be downloaded. `error_db` is the whole filter's error, and `strays` says that it's over the tolerance, so both are the same in every row.

Peaks are for steady tones. A step or other sudden change can go higher. So a design that fits can still clip: a high-pass filter that peaks at 0 dB turns a step from 1 to -1 into about 6 dB.

The headroom is compared with the reported peak, which may be up to 0.002 dB over the true one, with no allowance, so even a plain wire (the pole `0` and a gain of 1) is said to clip by 0.001 dB at a headroom of 0.

A number is the nearest float to what was typed, so a tie in decimals may not be one: at 5 bits, the poles `0.1±0.55j` get an a2 of 3, though 0.3125 is halfway between the words 2 and 3.

| Route | |
|-|-|
| `GET /` | The designs, newest first, each with an "Edit" link |
| `GET /designs/new`, `POST /designs` | Add a design |
| `GET /designs/ID` | All of its stages, and whether it's within tolerance and fits the headroom |
| `GET /designs/ID/stages/N` | One stage's poles, sensitivities, coefficients and response |
| `GET /designs/ID/word-lengths` | How it does at each word length, and the shortest that passes |
| `GET /designs/ID/coefficients.csv` | The final coefficients, or 304 if the design hasn't been saved since `If-Modified-Since` |
| `GET /designs/ID/edit`, `POST /designs/ID` | Edit it. The post needs the form's `revision` |
| `POST /designs/ID/delete` | Delete it. The post needs the `revision` too |

A script's delete now needs the design's revision, as its edit does. That's the hidden `revision` field on the edit page, which starts at 0 and goes up by one with each edit. With any other revision, or none, the answer is 409 and nothing changes.

    revision=$(curl -sf "$design/edit" | sed -n 's/.*name="revision" value="\([0-9]*\)".*/\1/p' | head -1)
    curl -sf "$design/delete" -d revision="$revision"

## Fetching only what has changed

The download's `Last-Modified` says when its design was last saved. So a build can run this every time, and the file is left alone while the design is unchanged:

    (
      scratch=$(mktemp -d coefficients.XXXXXX) || exit
      trap 'rm -rf "$scratch"' EXIT
      new=$scratch/new
      code=$(curl -sf -R -z coefficients.csv -o "$new" -w '%{http_code}' "$design/coefficients.csv") || exit
      if [ "$code" = 304 ]; then exit 0; fi
      [ "$code" = 200 ] && [ -s "$new" ] && sync "$new" && mv "$new" coefficients.csv
    )

`-R` gives the file the design's date, and `-z` sends that back as `If-Modified-Since`. Keep the `-R`, or the file gets the time of the fetch, which can hide an edit that was made meanwhile.

The download goes into a scratch folder, and only replaces your file once it's whole. So a fetch that fails, because the connection drops, the disk is full, or the design is missing or doesn't work, leaves your file as it was, or absent, and the next starts afresh. One that's killed may leave its scratch folder, which you can delete.

- The file's time is all that's compared, so delete the file if it came from anywhere else, such as a checkout or another design. Delete it too after the server's data is restored from a backup, which takes the dates back.
- The file's time is the save's, which can be earlier than what your build last compiled, if the save came during that build. `make` would miss that, unless you copy the file when it differs, and depend on the copy: `cmp -s coefficients.csv used.csv || { cp coefficients.csv used.new && mv used.new used.csv; }`.
- An edit is dated at the next whole second, and no two versions of a design share a date. So edits that come faster than one a second put the date ahead of the clock for a while.
- A design that was saved before there were dates is sent whole every time, until its next edit. Saving it unchanged will do.

## From a warning to a word length that passes

A design's *error* is the most that rounding moves its gain, in dB, at any frequency. A gain under the *floor* counts as being at the floor, which is the design's `depth` under the ideal filter's peak. If the error is over the design's `tolerance`, its page warns you. Left blank, the tolerance is 0.5 dB and the depth is 20 dB.

1. Save a 0.5 Hz high-pass filter for a 500 Hz signal, at 16 bits:

       filter='name=Baseline&poles=0.99555712%2B-0.00442323j&zeros=1,1&gain=0.99556697&headroom=6'
       design=$(curl -s -o /dev/null -w '%{redirect_url}' http://127.0.0.1:8080/designs -d "$filter&word_length=16")

   Its page says that it fits the headroom, but warns of an error of 20.732 dB at the frequency 0.000317. The logarithmic plot shows why: the rounded filter passes DC.

2. Follow "Compare word lengths", to `$design/word-lengths`. It says that the shortest that passes is 19 bits, and that 22, 23 and 24 don't pass. A longer word can be worse, so check the row of the one that you'll use. A design of 16 stages takes about 8 s the first time, and many tables at once may slow a large design's first page or download.

3. Edit the design, and save it with 19 bits. The warning goes, and the download's row now ends in `0.231,false`:

       curl -sf "$design" -d "$filter&word_length=19&revision=0"
       curl -sf "$design/coefficients.csv"

A reported error is never under the true one, and is at most 0.01 dB over it, so even a filter that rounding doesn't change gets about 0.003 dB. Extreme roots can only force one kind of error further over. That's a sound stage's own error, in a filter that rounding makes unstable because a complex pole is within 1e-16 of the unit circle.

## What's proved

The proofs are about the calculations and the rules for saving, and none says that a request can't fail. Two gaps apply throughout:

- **Getting a design in and its results out is only tested.** That's reading the form and the headers, handing the right design, revision and time to the proved code, reusing earlier results, and writing the pages and the CSV.
- **Measuring a peak or an error is only tested.** Below, a peak or an error is the one that's reported. So it's proved that a design fits when its reported peaks do, but only tested that the true peaks are no higher.

Of any design's stages:

- **No root is lost.** The stages hold every pole and zero exactly as often as the design does. No stage has more than two of either, and there are no more stages than the design needs.
- **Zeros go with the nearest poles that they can have.** A zero pair only misses a nearer pole pair if that one has zeros that are at least as near. In a tie, a match with as many zeros as poles beats one without. Two pairs are as near as their nearest roots. The distance between two roots, and which real roots make a pair, are only tested.
- **No lopsided stage.** If a design has as many zeros as poles, and its zeros are all the same real number, every stage has as many zeros as poles. A mix of 0 and -0 is only tested.
- **A stage's ideal coefficients come from its own roots,** by the usual formulas, in floating point. Every stage has the same share of the gain, and just one takes a negative gain's sign. That the shares multiply to your gain is only tested.
- **Each word is the nearest to its ideal coefficient,** or the even one at a tie. It saturates at the limits and never wraps. The proof scales a coefficient by a power of two, and that this loses nothing is only tested.
- **No ordering has a lower peak than the chosen one.** Each node's peak comes from just the stages up to it, and the design's peak is the highest of those. The design fits just when every node's peak is within the headroom.
- **A broken filter never fits.** A filter is *broken* if rounding puts a pole on or outside the unit circle, or makes a stage's b0, b1 and b2 all 0. A broken filter gets no ordering, and every other gets one.
- **"Needs more bits first." goes where the harm is.** If a stage is unstable or silent, such a stage is marked. Otherwise no stage has an error that's over both 0.01 dB and the marked stage's. A stage with exact words and an error of 0.01 dB or less is never marked, and there's a mark unless every stage is like that. Which of several equals gets it is only tested.

Of the download:

- **Its rows** have each stage's own words, word length and peak, in the order that the stages run. A broken filter has no rows, and every other has them all, however far it strays.
- **`clips`** is true just when that row's peak is over the headroom, so it's false in every row just when the design fits.
- **`saturates`** is true just when one of that row's words isn't what a format with no limits would give.
- **`error_db`** is the filter's error in every row, and **`strays`** is true just when that's over the tolerance.
- **A design that's missing or broken never gets 304.** It's proved that a 304 only comes after the design has been found and its CSV made. That those two steps refuse a missing or broken design is only tested.
- **Any other design gets 304** just when it has a date, and `If-Modified-Since` is at or after that.

Of the table of word lengths:

- **A row is what saving its word length would give:** the same error and peak, and the same verdicts on whether it's broken, saturates, fits and is within tolerance. There's a row for each length from 2 to 32. It passes just when the filter isn't broken, fits and is within tolerance.
- **The word length that's named passes, and no shorter one does.** The longer ones that are listed are just those that fail. It only says that none passes if that's so, and then names the shortest that's within tolerance, if there's one.

Of the saved designs, taking it on trust that the store keeps what it's given:

- **A valid edit is saved, or a design deleted, just when that was asked from the current revision.** Otherwise nothing changes.
- **Every edit raises the design's revision and gives it a later date,** whatever the clock says, so no two of its versions share either. This holds in every route, but restoring a backup takes both back.
- **A new design is dated at the second in which it's added.** An edit is dated at the next whole second, or a second after the old date if that's later.
- **Adding, editing or deleting a design changes no other.**
- **No route adds or edits a design until its post has passed the check for unknown fields.** That the check finds them is only tested.

## What's only tested

- That a reported peak is never under the true one, and is close to it, against closed forms, dense grids, and tones that are run through the stages.
- That a reported error, of the filter or of one stage, is never under the true one and is at most 0.01 dB over it. So it's only tested that a design that's within tolerance is so at every frequency. The search bounds every span of frequencies, and it's checked against dense grids, and for roots as near as 1e-9 to the unit circle against 60-digit sums.
- That the stages multiply out to the filter that was designed.
- That a coefficient that isn't marked as saturated moves by at most half a step.
- Rounded poles and their sensitivities, against known cases and finite differences.
- That a pole's margin at risk covers every move that half a step can cause, and no more, against a search of the nearby coefficients.
- The pages, including what a refused edit or delete shows, and that their verdicts, errors, peaks and order are the stages' own.
- That each curve of a response chart shows a zero's dip to within 1 dB, or reaches the chart's bottom, against a search by the textbook formula.
- That responses and tables are reused until the filter changes, and that the pages and the download show what was last saved, even while others are reading.
- That the slowest table takes under 20 s, and holds up no other page.
- That designs that were saved before there was a tolerance, a depth or a date still open, and keep their words.
- That a design's date stays the same until its next edit, even across a restart, and that the fetch above leaves the file alone until then, and brings the new rows afterward.
- That the fetch never leaves part of a download, with the reply cut at every byte, a full disk, a kill, or two fetches at once. A power cut isn't tried.
- That a saved design survives crashes, disk faults, and edits and deletes made at the same time.

The ranges of a design's numbers are checked as it's saved. So is the limit of 100,000 designs, which a test reaches with many clients at once. NOTES.md has the limits, and the choices made where the spec is silent.
