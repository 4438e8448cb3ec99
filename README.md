# fewest_bins
Packs weighted items into as few identical bins as it can. SPEC.md says what it's for.
