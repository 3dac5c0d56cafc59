# Pole Zero Workbench Pages

An HTTP service that shows what rounding to fixed point does to a digital filter. Save a design's poles, zeros, word length and headroom. The service pairs them into second-order stages, rounds the coefficients, and puts the stages in the order with the lowest peak gain. Its pages compare each stage's ideal and rounded poles and say which stage needs more bits, and the coefficients can be downloaded as CSV.

## Running it

    stet build
    tmp/main

Then open http://127.0.0.1:8080. `HOST` and `PORT` say where it listens, and `DATA` is the folder for its data, which is `data` by default. There are no accounts, so anyone who can reach it can read and change every design.

A script can post the same form as a browser:

    design=$(curl -s -o /dev/null -w '%{redirect_url}' http://127.0.0.1:8080/designs \
      -d name=Lowpass -d word_length=16 -d headroom=6 \
      --data-urlencode 'poles=0.8±0.4j, 0.7±0.15j' --data-urlencode 'zeros=-1, -1, 0.28±0.96j')
    curl -sf "$design/coefficients.csv"

It prints a row for each stage, in the order that they run:

    stage,b0,b1,b2,a1,a2,word_length,fraction_bits,peak_db,clips,saturates
    1,1000,-560,1000,-26214,13107,16,14,-1.422,false,false
    2,1000,2000,1000,-22938,8397,16,14,-0.003,false,false

A word stands for `word / 2^fraction_bits`, and a stage computes `y[n] = b0 x[n] + b1 x[n-1] + b2 x[n-2] - a1 y[n-1] - a2 y[n-2]`. A build should look at `clips` and `saturates`, since such a design can still be downloaded.

| Route | |
|-|-|
| `GET /` | The designs, newest first |
| `GET /designs/new`, `POST /designs` | Add a design |
| `GET /designs/ID` | All of its stages, and whether they fit the headroom |
| `GET /designs/ID/stages/N` | One stage's poles, sensitivities, coefficients and response |
| `GET /designs/ID/coefficients.csv` | The final coefficients |
| `GET /designs/ID/edit`, `POST /designs/ID` | Edit it. The post needs the form's `revision` |
| `POST /designs/ID/delete` | Delete it |

## What's proved

- **Rounding.** A value that's measured in the format's steps gets the nearest word, or the even one at a tie. It saturates at the limits and never wraps. Converting a coefficient to steps, and working it out from its roots, are only tested.
- **No root is lost.** The ordered stages hold every pole and zero exactly as often as the design does. Reading them from the form is only tested.
- **Pairing.** The pairing gives no section more than two poles or two zeros. A zero pair only misses a nearer pole pair if that one has zeros that are at least as near. Poles and zeros that would make a stage with as many of each are only kept apart if one of them has a nearer match, or one that's as near and as even. Measuring the distance is only tested.
- **No lopsided stage.** If a design has as many zeros as poles, and its zeros are all the same real number, every stage has as many zeros as poles. A mix of 0 and -0 is only tested.
- **Ordering.** Given the peak gain of each set of stages, no ordering has a lower highest peak than the chosen one. It's said to fit just when all of its nodes are within the headroom, so whenever any ordering can. Computing those peaks, and showing the stages in the chosen order, are only tested.
- **A broken filter never fits.** A design with a stage that's found to be unstable or silent gets no ordering. Finding that is only tested.
- **Every edit raises the design's revision.** Refusing an edit from an older one is only tested.

## What's only tested

- Peak gains, against closed forms, dense grids, and tones that are run through the stages.
- Rounded poles and their sensitivities, against known cases and finite differences.
- The pages and the download, and that responses are reused until the filter changes.
- That a saved design survives crashes, disk faults and edits made at the same time.

The ranges of a design's numbers are checked as it's saved. NOTES.md has the limits, and the choices made where the spec is silent.
