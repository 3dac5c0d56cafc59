# Notes

## Open questions about the spec
- **Is a name in a post's address a field?** Only the body is read as the form, so `POST /designs?zeroes=1`, or `?zeros=1`, saves the body's design and ignores the rest. Refusing it would stretch rule 16, and break a script that adds something to the address.

## Rules that must always hold
1. My coefficient is rounded to the nearest value that my word length can hold, with ties to even. One that's too large saturates, and never wraps.
2. Each of my pole pairs and zero pairs is in exactly one stage, so the stages keep every pole and zero.
3. A zero pair goes with its nearest pole pair, unless a zero pair that's at least as near has that one. Evening out a stage only settles a tie, and never beats a nearer match.
4. If the page says that my design fits, no node of the rounded filter peaks above my headroom, for a steady tone of any frequency.
5. If no ordering fits, the page says so and gives the lowest achievable peak. A filter that rounding makes unstable or silent never counts as fitting.
6. The pages and the download show my design as it's saved now, and never an earlier version.
7. A design that I saved isn't lost, in a crash or to someone who edits or deletes from an older copy.
8. If I have as many zeros as poles, and my zeros are all at one place on the real axis, every stage has as many zeros as poles.
9. A delete that's refused changes nothing, and one that's accepted removes only that design.
10. If I'm told that my design is within tolerance, it's so at every frequency.
11. A row of the table of word lengths says just what my design's page and download would say if I saved that word length, and no word length shorter than the one that's named passes.
12. Once my design is left alone, its date stays the same, even across a restart, and my build stops fetching it.
13. A design that's missing or doesn't work never gets 304.
14. If a stage is unstable or silent, such a stage is marked "Needs more bits first." Otherwise no stage's error is more than 0.01 dB over the marked stage's.
15. My build is never left with part of a download.
16. A post with an unknown field never adds or edits a design.

## Other rules
The owner has decided these:
- A design may give a gain, and without one the ideal filter is scaled to peak at 0 dB. Every stage takes an equal share.
- The nodes are the outputs of the stages, as in direct form I, and the last stage's output is one of them.
- Coefficients have two integer bits, counting the sign, so they cover -2 up to one step under 2.
- If two zero pairs have the same nearest pole pair, the nearer one gets it, and the other gets the nearest that's left.
- There are no accounts. Anyone who can reach the service can read and change every design.
- The loser of a tie in nearness may end up at a farther pole. A tie between equally even matches goes to whichever is found first, which can cost headroom. With poles `0.5±0.5j, -0.5±0.5j`, the zeros `±0.75j, -1, -1` peak at 3.418 dB, while their mirror image `±0.75j, 1, 1` peaks at 0 dB.
- The headroom is compared with the reported peak, with no allowance. A false alarm of 0.002 dB is better than a false "fits".
- A number is the nearest float to what was typed, and coefficients are worked out in floats. So `0.5376±0.8432j`, which is on the unit circle in decimals, is accepted, and then shown as unstable.
- The download's date may run ahead of the clock. An HTTP date has whole seconds, and no two versions share one, so 30 edits within a second put it about 30 s ahead.
- Restoring a backup takes the dates back, so a build's file has to be deleted afterward.
- An edit replaces the whole design, so a field that's left out counts as blank. An edit to a deleted design gets 404.
- A comma always separates roots, so `0,5` is two of them. Real roots are made into pairs with their neighbors along the real axis, from the left, before zeros meet poles, even where another pairing would be stable or peak lower.
- Many tables of word lengths at once may slow a large design's first page or download.

The rest:
- A design has 1 to 16 stages, so at most 32 poles and 32 zeros, counting conjugates. The search for the best ordering doubles in cost with each stage.
- A word has 2 to 32 bits, the headroom is 0 to 1000 dB, and a name has 1 to 100 characters. The gain and a root's parts are within ±1,000,000, and the gain isn't 0. The service keeps up to 100,000 designs.
- A name may be made of invisible characters, so every row of the list has an "Edit" link beside it.
- An ideal pole has to be inside the unit circle. A zero may be outside it.
- A complex root needs its exact conjugate, which is either listed or given by ±.
- The filter is gain × Π(1 − zero/z) / Π(1 − pole/z), so having fewer zeros than poles adds no delay. One stage takes a negative gain's sign.
- Two pairs are as near as their nearest roots. A stage may have one pole or zero, or none.
- Among equally near matches that want the same poles or the same zeros, one that gives its stage as many zeros as poles is made first. Distances are compared as floats, with no tolerance, so 0.3 is nearer to 0.1 than to 0.5.
- A peak gain is the rounded filter's largest gain for a steady tone, from the input to that node. Each page that gives a peak says "Peaks are for steady tones. A step or other sudden change can go higher."
- A reported peak is never under the true one, and is less than 0.002 dB over it.
- The chosen ordering is one with the lowest peak, even when others would fit.
- The stage that needs more bits first is one that's unstable or silent. If there's none, it has the largest error alone, as shown, of those that rounding changes, and errors of 0.01 dB or less count as equal. Among equals, the most margin at risk wins, and then the earliest stage. A stage with no poles has none at risk. If rounding changes no stage, none is marked.
- Rounding changes a stage if one of its words isn't exactly its coefficient, as worked out in floats. By rule 14, a stage whose error is over 0.01 dB counts as changed too, though only extreme roots give one with exact words such an error.
- The pages define a pole's margin at risk. It counts the farthest move from the rounded pole, inward or outward, so for close poles it can be far from what the slopes suggest.
- If rounding makes a stage unstable, or its numerator zero, the stages are shown unordered, with no peaks, and the download gets 409. Such a filter has no error, and is never within tolerance. One that clips or saturates has an error as usual.
- The tolerance is 0.01 to 100 dB and the depth is 1 to 120 dB, with up to three decimals. Blank or missing, in an edit too, they're 0.5 and 20, as they are for a design that was saved before there were such fields.
- The floor is the whole ideal filter's peak less the depth. The error is the largest difference, at any frequency, between the whole filter's ideal and rounded gains in dB, once each is raised to the floor. A reported error is never under the true one, and is at most 0.01 dB over it.
- The worst frequency has as many decimals as it takes to land on the feature, so a narrow notch's has more. If several are as bad, to within 0.01 dB, it's any one of them.
- A design is within tolerance when its reported error is at most its tolerance. If it isn't, its page has a warning above the headroom's notice, and it can still be downloaded.
- A stage's own error is the filter's with that stage alone rounded, against the same floor. So a stage that works has one even if another is unstable or silent.
- A word length passes when the filter works, fits the headroom and is within tolerance. Saturation is noted, and alone doesn't fail it. The row of one that doesn't work says only that, since it has no peak or error.
- The table of word lengths names the shortest that passes, and any longer ones that don't. If there are none, it says that every longer one passes too, unless the shortest is 32 bits. If none passes, it names the shortest that's within tolerance, if there's one. It's reused while the design is unchanged, and one table alone holds up no other page.
- The download's `Last-Modified` is its design's date, and no page has one. A new design is dated at the second in which it's added. Every edit that's accepted, even one that changes nothing, gives it a later date, even if the clock has been set back.
- A GET or HEAD of the download gets 304 if its `If-Modified-Since` is at or after the design's date. One that isn't a date, or is sent twice, is ignored, and so are the other `If-` headers.
- A design that was saved before there were dates has none, and is always sent whole, until its next edit.
- The download is marked `no-store`, so a browser fetches it each time, and doesn't guess from an old date that its copy is still good.
- An edit from an older copy gets 409 and its form back. Saving that again replaces the newer design, and deleting from it removes that design.
- A delete from an older copy gets 409 and the edit page, filled from the design as it's saved now, with a notice. Deleting from that page works, unless another save has landed.
- A post that adds or edits, and has fields that the form doesn't, gets 400 and an error page that names them, even if they're blank. That comes before any other mistake, an older revision or a missing design. A multipart body that's malformed, as by a name that it can't carry, gets 400 with no name. A file input with no file counts as not sent, and a delete ignores unknown fields.
- A page that comes back for a mistake in a field has the revision that was sent, or none if none was.
- A revision that isn't an integer, or doesn't fit in 64 bits, gets 400, even if the design doesn't exist.
- On both kinds of response chart, each curve shows the dip that a zero makes to within 1 dB, or reaches the chart's bottom if it's deeper.
- The z-plane leaves out a zero that's outside the picture, which grows to hold a radius of up to 4.
