# Notes

## Open questions about the spec
- **Where does the filter's gain come from?** A design lists only poles and zeros, which leave the gain open. So a design may also give a gain, and without one the ideal filter is scaled to peak at 0 dB. Every stage takes an equal share. Scaling each stage by its place in the cascade would make every ordering fit, and leave nothing to choose.
- **Is the last stage's output an internal node?** It's counted as one, since it clips as the others do. The nodes are the outputs of the stages, as in direct form I.
- **Where is the binary point?** Coefficients have two integer bits, counting the sign, so they cover -2 up to one step under 2. That's the range of a stable stage's denominator.
- **What if two zero pairs have the same nearest pole pair?** The nearer one gets it, and the other gets the nearest that's left.
- **Who may see a design?** The spec names no users, so there are no accounts. Anyone who can reach the service can read and change every design.

## Rules that must always hold
1. My coefficient is rounded to the nearest value that my word length can hold, with ties to even. One that's too large saturates, and never wraps.
2. Each of my pole pairs and zero pairs is in exactly one stage, so the stages keep every pole and zero.
3. A zero pair goes with its nearest pole pair, unless a zero pair that's at least as near has that one.
4. If the page says that my design fits, no node of the rounded filter peaks above my headroom, at any frequency.
5. If no ordering fits, the page says so and gives the lowest achievable peak. A filter that rounding makes unstable or silent never counts as fitting.
6. The pages and the download show my design as it's saved now, and never an earlier version.
7. A design that I saved isn't lost, in a crash or to someone who edited an older copy.
