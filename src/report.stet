// What a sort or an update returns, and the failures that have figures of their own.

must only panic explicitly

import ./books { BookList }
import ./energy { Cost }
import ./plan { Plan }

pub data Report { sorted: BookList, plan: Plan, estimated: Cost, actual: Cost }

// `needed` is the fewest bytes with which the same call wouldn't be refused, and `advised` is what
// to try again with. If the call named a plan, they're the same. Otherwise `advised` is the fewest
// that a mixture fits in, since less may leave only a scan of one region, at a far higher cost.
pub data TooLittleMemory { needed: Int, advised: Int }

TooLittleMemory is Shown {
  fn text(self) -> Text {
    least = "at least {@needed} bytes of memory are needed"
    if @advised > @needed { "{least}, and {@advised} for a mixture" } else { least }
  }
}

// The book at this position of an update's sorted list is the first with a smaller key than the one
// before it. Finding that out cost `spent`.
pub data NotSorted { position: Int, spent: Cost }

NotSorted is Shown {
  fn text(self) -> Text {
    "the book at position {@position} of the sorted list is out of order"
  }
}
