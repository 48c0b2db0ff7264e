// Sorts a book list on simulated flash, by whichever plan is estimated to take the least energy.

pub module

import ./src/flash as storage

pub type Count = storage.Count

pub type Positive = storage.Positive

pub type Flash = storage.Flash
