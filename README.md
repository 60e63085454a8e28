# forkmap
A flat hash map that forks by sharing pages of slots. SPEC.md describes it.
