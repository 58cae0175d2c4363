// Lemmas about looking a key up in files.

part of level

// Whether the files, and the pieces of the next one, have just the spans' entries before `end`.
spec fn has_filed(files: [File], pieces: [Span], spans: [Span], end: Int) -> Bool {
  are_all_certain(files) and are_certain(pieces) and every key: Int {
    (entry_in(pieces, key) else newest_entry(files, key))
      == if key < end { entry_in(spans, key) } else { none }
  }
}

proof fn file_a_piece(
  files: [File],
  pieces: [Span],
  piece: Span,
  spans: [Span],
  at: Int,
  next: Int,
) {
  require are_in_order(spans, 0, Int.max_value()) and 0 <= at < spans.size
  require has_filed(files, pieces, spans, piece.keys.start) and piece.is_certain()
  require spans[at].keys.start <= piece.keys.start and piece.keys.end <= next <= spans[at].keys.end
  require every key in piece.keys.start..piece.keys.end {
    piece.entry_of(key) == spans[at].entry_of(key)
  }

  require every key in piece.keys.end..next { spans[at].entry_of(key) is none }
  claim has_filed(files, pieces + [piece], spans, next)

  look_up(spans)
  prove identical((pieces + [piece])[..pieces.size], pieces)
}
