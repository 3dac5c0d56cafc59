# Reviews

## 2027-01-07, at 47fe3c5

One bug, in the advice on which stage needs more bits. No wrong peak, ordering, error or date was found, and no lost data or panic.

### What was tried
All of it was on the built server.
- 4,000 designs, half of them Butterworth or Chebyshev filters of every band, and half with odd roots and gains. Every page opened. For the 3,379 that work, the peaks, the error and its frequency agreed with separate sums, as did the ordering for up to 4 stages.
- Designs of 16 stages: all-pass, comb, FIR, and cancelling, repeated or extreme roots. The slowest table took 2 s.
- Odd text in the form's fields, each saved again from its edit page, and paging through 250 designs while deleting some.
- 20 edits at once, 12 readers of one table, a reader who hangs up, another site's post, and a kill during 2,648 saves, none of which was lost. Linked data opens. Data that's cut short, damaged or in use is refused.
- `If-Modified-Since` in all three date formats and with bad dates, `wget -N`, and README.md's fetch after each of 20 quick edits.

The pages were read as text, and not seen in a browser.

### Bugs
1. **A stage that rounding doesn't change is said to need more bits first, if the design lists poles at 0.**
   - Input: the poles `0.98±0.1j, 0, 0`, the zeros `1, -1, ±1j`, a gain of 1, 12 bits and a headroom of 60. Design tools list such poles for a filter that has more zeros than poles.
   - Right answer: stage 2, with the poles `0.98±0.1j`. SPEC.md says that the engineer can see which stage needs more bits. The design is out of tolerance, at 0.535 dB, and stage 2 alone causes all of that. Stage 1's coefficients are 1, 0, 1, 0 and 0, which are exact at every word length, so more bits can't change it.
   - What it did: it marked stage 1 "Needs more bits first.", with 2.234% at risk against stage 2's 1.662%. Without the `0, 0`, the filter and its download are the same, and it marks stage 2. The mark does follow NOTES.md's rule on the margin at risk, so that rule gives the wrong answer here too.

### For the owner to decide
Each was seen, and may be deliberate.
1. **A fetch that's cut short is never repaired.** With the connection cut in the middle of a row, README.md's curl line fails once, and leaves a file that ends `1,16384,0,0,-8`, dated now. The next run gets 304 and succeeds, and the build keeps that file. Should README.md's fetch guard against that?
2. **After a backup is restored, a build keeps the newer coefficients.** The restored design has an older date, so the fetch gets 304, though the pages show another filter. An edit mends that, unless the lost date was ahead of the clock. Then the edit was missed too. Should README.md warn of it?
3. **Quick edits date the download in the future,** as NOTES.md's open question says. 61 edits within a second put it 61 s ahead, and it stayed so after a restart.
4. **A design that fits can still clip on a step.** README.md's high-pass filter, at 19 bits with a headroom of 1, gets "Every node is within the headroom", with a peak of 0.001 dB. A step from 1 to -1 drives its output to 5.98 dB. Only NOTES.md says that peaks are for steady tones. Should the page?
5. **A script's edit that leaves out the tolerance resets it.** Save the poles `0.9±0.3j` at 12 bits with a tolerance of 0.01, and `strays` is true. Post the same with no `tolerance`, as README.md's edit does, and it's false. Should a missing field keep its value?
6. **A decimal comma makes two zeros.** The zero `0,5` is saved as 0 and 5, with no warning, though the headroom `6,5` is refused.
7. **Many tables at once can hold up a large design,** though NOTES.md says that no other page waits. A 16-stage design's first download takes 0.05 s. It took 5.3 s behind five tables on one core, and 3.5 s behind 24 on four cores. Designs of up to 12 stages didn't wait.
