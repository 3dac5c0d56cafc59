# Pole Zero Workbench Pages

An HTTP service that shows what rounding to fixed point does to a digital filter. Save a design's poles, zeros, word length and headroom. The service pairs them into second-order stages, rounds the coefficients, and puts the stages in the order with the lowest peak gain. Its pages compare each stage's ideal and rounded poles and say which stage needs more bits, and the coefficients can be downloaded as CSV.

## Running it

    stet build
    tmp/main

Then open http://127.0.0.1:8080. `HOST` and `PORT` say where it listens, and `DATA` is the folder for its data, which is `data` by default. There are no accounts, so anyone who can reach it can read and change every design.

A script can post the same form as a browser:

    design=$(curl -s -o /dev/null -w '%{redirect_url}' http://127.0.0.1:8080/designs \
      -d name=Lowpass -d word_length=16 -d headroom=6 \
      --data-urlencode 'poles=0.8±0.4j, 0.7±0.15j' --data-urlencode 'zeros=-1, -1, 0.28±0.96j')
    curl -sf "$design/coefficients.csv"

It prints a row for each stage, in the order that they run:

    stage,b0,b1,b2,a1,a2,word_length,fraction_bits,peak_db,clips,saturates
    1,1000,-560,1000,-26214,13107,16,14,-1.422,false,false
    2,1000,2000,1000,-22938,8397,16,14,-0.003,false,false

A word stands for `word / 2^fraction_bits`, and a stage computes `y[n] = b0 x[n] + b1 x[n-1] + b2 x[n-2] - a1 y[n-1] - a2 y[n-2]`. A build should look at `clips` and `saturates`, since such a design can still be downloaded.

The headroom is compared with the reported peak, which may be up to 0.002 dB over the true one, with no allowance, so even a plain wire (the pole `0` and a gain of 1) is said to clip by 0.001 dB at a headroom of 0.

A number is the nearest float to what was typed, so a tie in decimals may not be one: at 5 bits, the poles `0.1±0.55j` get an a2 of 3, though 0.3125 is halfway between the words 2 and 3.

| Route | |
|-|-|
| `GET /` | The designs, newest first, each with an "Edit" link |
| `GET /designs/new`, `POST /designs` | Add a design |
| `GET /designs/ID` | All of its stages, and whether they fit the headroom |
| `GET /designs/ID/stages/N` | One stage's poles, sensitivities, coefficients and response |
| `GET /designs/ID/coefficients.csv` | The final coefficients |
| `GET /designs/ID/edit`, `POST /designs/ID` | Edit it. The post needs the form's `revision` |
| `POST /designs/ID/delete` | Delete it. The post needs the `revision` too |

A script's delete now needs the design's revision, as its edit does. That's the hidden `revision` field on the edit page, which starts at 0 and goes up by one with each edit. With any other revision, or none, the answer is 409 and nothing changes.

    revision=$(curl -sf "$design/edit" | sed -n 's/.*name="revision" value="\([0-9]*\)".*/\1/p' | head -1)
    curl -sf "$design/delete" -d revision="$revision"

## What's proved

Each proof is about the calls that return. None says that a request can't fail.

Of the stages that are built for any design, in the order that they run:

- **No root is lost.** The stages hold every pole and zero exactly as often as the design does, and there are no more stages than its order needs. Reading the roots from the form is only tested.
- **Pairing.** No stage has more than two poles or two zeros. A zero pair only misses a nearer pole pair if that one has zeros that are at least as near. Poles and zeros that would make a stage with as many of each are only kept apart if one of them has a nearer match, or one that's as near and as even. Two pairs are as near as their nearest roots. The distance between two roots, and which real roots make a pair, are only tested.
- **No lopsided stage.** If a design has as many zeros as poles, and its zeros are all the same real number, every stage has as many zeros as poles. A mix of 0 and -0 is only tested.
- **Coefficients.** A stage's ideal coefficients come from its own roots by the usual formulas, in floating point. Every stage has the same share of the gain, and just one takes a negative gain's sign. The size of that share is only tested, though it's checked on every call to be above 0.
- **Rounding.** Each word is the nearest to its ideal coefficient at the design's word length, or the even one at a tie. It saturates at the limits and never wraps. The proof measures a coefficient by scaling it by a power of two, and that this loses nothing is only tested.
- **Ordering.** Each node's peak is the sampled peak of just the stages up to it. The reported peak is the highest of those, and every ordering of the stages has a node that's at least as high. The design fits just when all of its nodes are within the headroom. A sampled peak is the highest sum of the stages' levels at some chosen frequencies, plus a margin. One stage's level, and that those frequencies and that margin cover the true peak, are only tested.
- **A broken filter never fits.** A design gets no ordering just when a stage's rounded poles aren't all inside the unit circle, by the quadratic formula in exact numbers, or its numerator's words are all 0.

Of the download:

- **Its rows** have each stage's own words, word length and peak, in the order that the stages run. A broken filter has none.
- **`clips`** is true just when that row's peak is over the headroom, so it's false in every row just when the design fits.
- **`saturates`** is true just when one of that row's words isn't what a format with no limits would give.

Writing the rows as CSV, and the route's giving them the saved design and its headroom, are only tested.

Of the saved designs:

- **An edit is saved, or a design deleted, just when that was asked from the current revision.** Otherwise nothing changes. That each page carries the right revision to that check, and what a refusal shows, are only tested.
- **Every edit raises the revision,** in every route. This is also checked at each save.
- **Adding, editing or deleting a design changes no other.** These proofs take the store's word for what it does with a row.

## What's only tested

- That a reported peak is never under the true one, and is close to it, against closed forms, dense grids, and tones that are run through the stages.
- That the stages multiply out to the filter that was designed.
- That a coefficient that isn't marked as saturated moves by at most half a step.
- Rounded poles and their sensitivities, against known cases and finite differences.
- That a pole's margin at risk covers every move that half a step can cause, and no more, against a search of the nearby coefficients.
- The pages, including that their verdict, peaks and order are the stages' own.
- That responses are reused until the filter changes, and that the pages and the download show what was last saved, even while others are reading.
- That a saved design survives crashes, disk faults, and edits and deletes made at the same time.

The ranges of a design's numbers are checked as it's saved. So is the limit of 100,000 designs, which a test reaches with many clients at once. NOTES.md has the limits, and the choices made where the spec is silent.
