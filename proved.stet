// The harms that a shuffle must never do, stated by counting single symbols. They don't use the
// definition of a fragment, so a slip there would show here. Proving them also checks the package's
// claims for Texts and bytes as symbols, and for random numbers of any origin.

import random
import ./fragments { Shuffler, request_for }
import ./inner/rules

pub fn shuffle_events(
  events: [Text],
  length: Int,
  edit rng: random.Rng,
  separators: [Text],
  circular: Bool,
) -> List<Text> {
  spec request = request_for(events, length, separators, circular)

  // No event is lost, repeated or made up.
  claim if succeeds {
    every event: Text { result.count_of(event) == events.count_of(event) }
  }

  // No event gets out from between two separators, or in.
  claim if succeeds {
    every start in 0..events.size + 1 {
      every end in start..events.size + 1 {
        every event: Text {
          if request.encloses(start, end) {
            result[start..end].count_of(event) == events[start..end].count_of(event)
          }
        }
      }
    }
  } by {
    if succeeds and request.encloses(start, end) {
      rules.nothing_crosses(request, result, start, end, event)
    }
  }

  shuffled = fragments.shuffle(events, length, edit rng, separators, circular)
  proof rules.nothing_is_lost(request, shuffled)
  shuffled
}

pub type RanOut {}

// Whatever numbers a caller gives, a draw returns a shuffle or nothing.
pub fn draw_from(shuffler: Shuffler<u8>, numbers: [Int]) -> List<u8> {
  claim if succeeds { shuffler.request.allows(result) }

  var used = 0
  shuffler.draw_with(_ => {
    used += 1
    numbers.get(used - 1) else fail RanOut {}
  })
}
