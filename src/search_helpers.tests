// Shows the results of searches in forms that are short to write in a test.

import /hangul { Highlight, highlight, search }

pub fn with_bars(pieces: Highlight) -> Text { "{pieces.before}|{pieces.matched}|{pieces.after}" }

pub fn shown(query: Str, name: Str) -> Text? { with_bars(try highlight(query, name)) }

pub fn positions(query: Str, names: [Text]) -> List<Size> {
  search(query, names).map(hit => hit.position)
}

pub fn listed(query: Str, names: [Text]) -> List<(Size, Text)> {
  search(query, names).map(hit => (hit.position, with_bars(hit.highlight)))
}
