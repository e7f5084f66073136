// Cuts a template's text into the phrases that are approved wherever they stand.
import ./blanks { Piece }
import ./cells { LoneCells }
import ./parts
import ./phrases { Phrase }

// Each sentence is approved by itself, since a slide may use only part of a disclaimer. But one
// that is just numbers is joined to its neighbors, or a clause numbered "5." would approve every
// 5%.
fn sentences_of(piece: Piece, lone: LoneCells) -> List<Phrase> {
  all = parts.of(piece)
  var approved = List<Phrase>()
  for at, part in all {
    if parts.is_loose_number(piece, all, at) or cells.is_short(piece, part, lone) { continue }

    if all[..at + 1].find_last_where(parts.has_words) is some(first) {
      approved.push(parts.phrase_of(piece, all[first..at + 1]))
    }

    if all[at..].find_where(parts.has_words) is some(steps) and steps > 0 {
      approved.push(parts.phrase_of(piece, all[at..at + steps + 1]))
    }
  }

  approved
}

// A table's cell is approved by itself too, unless it's short or just numbers, and needs its row.
fn sentences_and_cells_of(piece: Piece, lone: LoneCells) -> List<Phrase> {
  sentences_of(piece, lone) + cells.long_ones(piece).flat_map(cell => sentences_of(cell, lone))
}

pub fn of(text: Str, lone: LoneCells = cells.no_lone_cells) -> List<Phrase> {
  blanks.pieces_of(text).flat_map(piece => {
    trimmed = piece.whole_words()
    approved = sentences_and_cells_of(piece, lone).flat_map(phrase => piece.forms_of(phrase))
    if trimmed.text == piece.text {
      approved
    } else {
      approved + sentences_and_cells_of(trimmed, lone)
    }
  })
}

expect of("For [Client] only. See the Act of\n1933.\nDraft [").map(phrase => phrase.text)
  == ["For", "only", "See the Act of\n1933", "Draft"]

expect of("5. Minimum fee\n$2m").map(phrase => phrase.text)
  == ["5. Minimum fee", "Minimum fee", "Minimum fee\n$2m"]

expect of("5. [Client] pays by [month] 30. [a [b] c] [ d").map(phrase => phrase.text) == ["pays by"]
