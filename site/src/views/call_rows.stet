// The count's calls, as the rows of a table. The Count tab and the shoot sheet both list them.
import fields

import ../plan/ticks { time_text }
import ../state/counting

pub data CallRow { time: Text, words: Text, at: Int }

pub CallRow is fields.Fields

// The lead-in is spoken, but isn't written.
pub live rows = counting.lines
  .filter(line => line.is_call and line.at >= 0)
  .map(line => CallRow { time: time_text(line.at), words: line.words, at: line.at })
