// A flat hash map that forks by sharing pages of slots.

pub module
