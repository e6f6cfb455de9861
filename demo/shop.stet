// A shop's log, for the demo and the tests.

import fragments { Shuffler }

// A full stop ends each visit.
const log = """
  home search item cart home deals item home search item cart home deals item home pay .
  home deals item home search item cart home deals item home search item cart pay .
  home search item cart home deals item home deals item home search item cart home exit .
  home deals item home search item cart home search item cart home deals item exit .
  """

pub fn events_in(text: Str) -> List<Text> { text.words().map(word => "{word}") }

// Its shuffles keep the pairs of each visit.
pub fn shuffler() -> Shuffler<Text> { Shuffler<Text>.new(events_in(log), 2, separators: ["."]) }
