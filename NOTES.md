# Notes

## Rules that must always hold

### Stages
1. My coefficient is rounded to the nearest value that my word length can hold, with ties to even. One that's too large saturates, and never wraps.
2. Each of my pole pairs and zero pairs is in exactly one stage, so the stages keep every pole and zero.
3. A zero pair goes with its nearest pole pair, unless a zero pair that's at least as near has that one, and then it gets the nearest that's left. Evening out a stage only settles a tie, and never beats a nearer match.
4. If I have as many zeros as poles, and my zeros are all at one place on the real axis, every stage has as many zeros as poles.

### What I'm told
5. If the page says that my design fits, no node of the rounded filter peaks above my headroom, for a steady tone of any frequency. If no ordering fits, the page says so and gives the lowest achievable peak. A filter that doesn't work never counts as fitting.
6. If I'm told that my design is within tolerance, it's so at every frequency.
7. A row of the table of word lengths says just what my design's page and download would say if I saved that word length, and no word length shorter than the one that's named passes.
8. "Needs more bits first." marks a stage that doesn't work, if there's one. Otherwise it marks the one with the largest error alone, as shown, of those that rounding changes, and errors of 0.01 dB or less count as equal. So no stage's error is more than 0.01 dB over the marked stage's. Among equals, the most margin at risk wins, of which a stage with no poles has none, and then the earliest stage. Rounding changes a stage if a word isn't exactly its coefficient, as worked out in floats, or if its error is over 0.01 dB. If it changes no stage, none is marked.

### Saved designs
9. The pages and the download show my design as it's saved now, and never an earlier version.
10. A design that I saved isn't lost, in a crash or to someone who edits or deletes from an older copy. A delete that's refused changes nothing, and one that's accepted removes only that design.
11. A post with an unknown field never adds or edits a design.

### My build's fetch
12. Once my design is left alone, its date stays the same, even across a restart, and my build stops fetching it. But a design that's missing or doesn't work never gets 304.
13. My build is never left with part of a download.

## Other rules

### What a design may be
- A design has 1 to 16 stages, so at most 32 poles and 32 zeros, counting conjugates. Its name has 1 to 100 characters, which may be invisible ones.
- The headroom is 0 to 1000 dB, the tolerance 0.01 to 100 dB and the depth 1 to 120 dB, each with up to three decimals. The gain and a root's parts are within ±1,000,000, and the gain isn't 0.
- A comma always separates roots, so `0,5` is two of them. A complex root needs its exact conjugate, which is either listed or given by ±.
- An ideal pole has to be inside the unit circle, and a zero may be anywhere. That's judged in floats, so `0.5376±0.8432j`, which is on the circle in decimals, is saved, and then shown as unstable.
- A design that was saved before there was a tolerance or a depth has 0.5 and 20.

### Stages and their peaks
- The filter is gain × Π(1 − zero/z) / Π(1 − pole/z), so having fewer zeros than poles adds no delay. A stage may have one pole or zero, or none.
- The nodes are the outputs of the stages, as in direct form I, and the last stage's output is one of them.
- Real roots are made into pairs with their neighbors along the real axis, from the left, before zeros meet poles, even where another pairing would be stable or peak lower.
- Distances are compared as floats, with no tolerance, so 0.3 is nearer to 0.1 than to 0.5. The loser of a tie may end up at a farther pole. A tie between equally even matches goes to whichever is found first, which can cost headroom: with the poles `0.5±0.5j, -0.5±0.5j`, the zeros `±0.75j, -1, -1` peak at 3.418 dB, while their mirror image `±0.75j, 1, 1` peaks at 0 dB.
- Coefficients have two integer bits, counting the sign, so they cover -2 up to one step under 2.
- If a filter doesn't work, its stages are shown unordered, with no peaks. It has no error, and is never within tolerance.

### Errors and word lengths
- A stage's own error is the filter's with that stage alone rounded, against the same floor. So a stage that works has one even if another doesn't work.
- The worst frequency has as many decimals as it takes to land on the feature, so a narrow notch's has more. If several are as bad, to within 0.01 dB, it's any one of them.
- A pole's margin at risk, which the pages define, counts the farthest move from the rounded pole, inward or outward. So for close poles it can be far from what the slopes suggest.
- The table of word lengths notes saturation, which alone doesn't fail a row. The row of a filter that doesn't work gives only that reason. If no longer word length fails, the page says that every longer one passes too, unless the shortest is 32 bits.

### Pages
- The warning on tolerance is above the headroom's notice. Each page that gives a peak says "Peaks are for steady tones. A step or other sudden change can go higher."
- The z-plane leaves out a zero that's outside the picture, which grows to hold a radius of up to 4.

### Posts
- Only a post's body is the form, so a name in its address is ignored. A file input with no file counts as not sent.
- An unknown field is refused even if it's blank, and before any other mistake, an older revision or a missing design. A multipart body that's malformed, as by a name that it can't carry, gets 400 with no name. A delete ignores unknown fields.
- A post that has one of the design's fields twice gets 400. So does a revision that isn't an integer or doesn't fit in 64 bits, even if the design doesn't exist. Any other sound edit or delete of a missing design gets 404.
- A 409 for an older revision comes with the edit page, at the current revision, so saving or deleting from that page works unless another save has landed. After an edit it holds what was typed, and after a delete it holds the design as it's saved now, with a notice. A page that comes back for a mistake in a field keeps the revision that was sent, or has none if none was.

### Dates
- Only the download has a `Last-Modified`, and an edit that changes nothing still gives it a later one. A GET or a HEAD may get 304. An `If-Modified-Since` that isn't a date, or is sent twice, is ignored, and so are the other `If-` headers.
- The download is marked `no-store`, so a browser fetches it each time.
