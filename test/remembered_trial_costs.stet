// A small trial is cheap in a map that remembers too. It has its own script, to keep each short.

import ./trial_costs

fn main() { trial_costs.try_all(remembers: true) }
