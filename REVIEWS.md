# Reviews

## 2027-01-07, at 47fe3c5

One bug, in the advice on which stage needs more bits. No wrong peak, ordering, error or date was found, and no lost data or panic.

### What was tried
All of it was on the built server.
- 4,000 designs, half of them Butterworth or Chebyshev filters of every band, and half with odd roots and gains. Every page opened. For the 3,379 that work, the peaks, the error and its frequency agreed with separate sums, as did the ordering for up to 4 stages.
- Designs of 16 stages: all-pass, comb, FIR, and cancelling, repeated or extreme roots. The slowest table took 2 s.
- Odd text in the form's fields, each saved again from its edit page, and paging through 250 designs while deleting some.
- 20 edits at once, 12 readers of one table, a reader who hangs up, another site's post, and a kill during 2,648 saves, none of which was lost. Linked data opens. Data that's cut short, damaged or in use is refused.
- `If-Modified-Since` in all three date formats and with bad dates, `wget -N`, and README.md's fetch after each of 20 quick edits.

The pages were read as text, and not seen in a browser.

### Bugs
1. **A stage that rounding doesn't change is said to need more bits first, if the design lists poles at 0.**
   - Input: the poles `0.98±0.1j, 0, 0`, the zeros `1, -1, ±1j`, a gain of 1, 12 bits and a headroom of 60. Design tools list such poles for a filter that has more zeros than poles.
   - Right answer: stage 2, with the poles `0.98±0.1j`. SPEC.md says that the engineer can see which stage needs more bits. The design is out of tolerance, at 0.535 dB, and stage 2 alone causes all of that. Stage 1's coefficients are 1, 0, 1, 0 and 0, which are exact at every word length, so more bits can't change it.
   - What it did: it marked stage 1 "Needs more bits first.", with 2.234% at risk against stage 2's 1.662%. Without the `0, 0`, the filter and its download are the same, and it marks stage 2. The mark does follow NOTES.md's rule on the margin at risk, so that rule gives the wrong answer here too.

### For the owner to decide
Each was seen, and may be deliberate.
1. **A fetch that's cut short is never repaired.** With the connection cut in the middle of a row, README.md's curl line fails once, and leaves a file that ends `1,16384,0,0,-8`, dated now. The next run gets 304 and succeeds, and the build keeps that file. Should README.md's fetch guard against that?
2. **After a backup is restored, a build keeps the newer coefficients.** The restored design has an older date, so the fetch gets 304, though the pages show another filter. An edit mends that, unless the lost date was ahead of the clock. Then the edit was missed too. Should README.md warn of it?
3. **Quick edits date the download in the future,** as NOTES.md's open question says. 61 edits within a second put it 61 s ahead, and it stayed so after a restart.
4. **A design that fits can still clip on a step.** README.md's high-pass filter, at 19 bits with a headroom of 1, gets "Every node is within the headroom", with a peak of 0.001 dB. A step from 1 to -1 drives its output to 5.98 dB. Only NOTES.md says that peaks are for steady tones. Should the page?
5. **A script's edit that leaves out the tolerance resets it.** Save the poles `0.9±0.3j` at 12 bits with a tolerance of 0.01, and `strays` is true. Post the same with no `tolerance`, as README.md's edit does, and it's false. Should a missing field keep its value?
6. **A decimal comma makes two zeros.** The zero `0,5` is saved as 0 and 5, with no warning, though the headroom `6,5` is refused.
7. **Many tables at once can hold up a large design,** though NOTES.md says that no other page waits. A 16-stage design's first download takes 0.05 s. It took 5.3 s behind five tables on one core, and 3.5 s behind 24 on four cores. Designs of up to 12 stages didn't wait.

## 2027-01-07, at 538fc8c

A second review of the same code, which looked where the first didn't. One new bug, in the charts. No wrong number in a table or a download was found, and no lost data or panic.

### What was tried
All of it was on the built server.
- The 3,198 stage pages of 1,200 designs: elliptic filters, equalizers, notches, all-pass filters and real roots. Rounded poles, radii and slopes agreed with 40-digit sums, leaving aside a pole at 0, whose radius has no slope. No stage's own error was under a dense grid's, each chart's top was right, and each reused overview matched the first.
- 25,000 extreme designs of up to 11 stages, with poles as near as 1e-16 to the unit circle, gains from 5e-324 to a million, and depths of 1 to 120 dB. No request failed or took a second.
- The stage that's marked "Needs more bits first.", in 360 Butterworth and Chebyshev designs, and the charts of 24 hum notches.
- Data that 1a00f5a saved opens and can be edited. Older builds refuse today's data, and leave it whole.
- A write that the disk refuses gets 507, and the server recovers with every confirmed save. If the data's folder is replaced while in use, saves get 503.
- Odd addresses, ids, cursors, methods and encodings, a foreign host name, and README.md's commands to add, edit and delete.

This machine has no browser, so the charts were read from their coordinates. Nobody has yet reviewed how the pages look.

### Bugs
1. **The response chart draws a complete notch as only about 22 dB deep.**
   - Input: the poles `0.792±0.594j`, the zeros `0.8±0.6j`, a gain of 1, 16 bits and a headroom of 6. Look at the chart on the stage's page, or the overview's linear one.
   - Right answer: both curves reach the chart's bottom, at -100 dB, near the frequency 0.1024. The ideal zeros are on the unit circle, and so are the rounded ones, since b0 and b2 are both 16384. So both gains are 0 there.
   - What it did: the ideal curve turns back at -22.3 dB and the rounded one at -22.5 dB, with no warning. With a depth of 100, the overview's logarithmic chart takes both down to -150 dB, while its linear one still says -22. At the default depth the logarithmic chart ends at -25 dB, so no chart shows the real depth.
   - It's the usual case. All 24 hum notches (50 and 60 Hz, sampled at 250 to 8,000 Hz, with a Q of 10 or 30) are complete, and were drawn 20 to 43 dB deep. It can also show a change that rounding didn't make: 50 Hz at 8,000 Hz with a Q of 10 is drawn at -22 dB ideal and -43 dB rounded.

### For the owner to decide
Each was seen, and may be deliberate. The first two bear on the fix for the first review's bug, which is still there.
1. **"Needs more bits first." can pass over the only unstable stage.** Take a fifth-order Butterworth high-pass filter, with the poles `0.99804246±0.00596405j, 0.9949229±0.00367446j, 0.99373647` and five zeros at 1, at 16 bits. Stage 2 alone is unstable, but stage 3 is marked, with 100.6% at risk against 100.2%. Stage 3 is poor too, with an error of 19.693 dB. Should a stage that doesn't work come first?
2. **It can also pass over the stage that breaks the tolerance.** Take a Chebyshev low-pass filter, with the poles `0.99515152±0.030754j, 0.98939117±0.01266277j` and four zeros at -1, at 16 bits. Its error is 0.940 dB. The marked stage's own is 0.152 dB, and the other's is 0.924. Of the 109 Butterworth and Chebyshev designs that worked but strayed, 60 marked a stage that didn't have the largest error. Should the mark go by the error?
3. **Pairing real roots with their neighbors can break a filter, or cost headroom.** It's NOTES.md's rule, but not one of the owner's eight. Should real roots be paired another way?
   - The poles `0.999, 0.998, 0.2, 0.1` get "The rounded filter doesn't work" at 16 bits, since the first two share a stage. The stages `0.999, 0.2` and `0.998, 0.1` are both stable at 16 bits.
   - With the poles `-0.9, 0.1, 0.9`, the zeros `-0.89, 0.89` and a gain of 1, the zero 0.89 isn't with the pole 0.9, which gets no zero. The peak is 5.531 dB, where each zero with its nearest pole would give 1.7 dB.
4. **A script's misspelled field is dropped with no warning.** A post with `zeroes=1` saves a filter with no zeros, and its download has no flag set. An edit that leaves out `zeros` removes them too. Should an unknown field be refused?
5. **An edit to a design that was just deleted loses what was typed.** It gets a bare 404, where an edit from an older copy gets its form back. Should it be offered as a new design?
