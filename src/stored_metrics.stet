// Stores each type's word space, the book's line spacing, and then each type's widths. The text is
// already known, so there's no need to say which symbols have one.
import ./coder { Coder, Damaged }
import ./layout { Metrics, TypeMetrics }
import ./numbers { Numbers, Recent }

pub fn code<C: Coder>(edit coder: C, edit metrics: Metrics) fails Damaged {
  claim metrics.types.size == old metrics.types.size
  claim every id, own in old metrics.types {
    every symbol, _ in own.widths { metrics.has(id, symbol) }
  }

  claim if (old coder).is_writing() { succeeds and identical(metrics, old metrics) }

  var lengths = Numbers(), widths = Recent(1)
  for edit own in metrics.types { own.space = lengths.code_length(edit coder, own.space) }
  metrics.line_spacing = lengths.code_length(edit coder, metrics.line_spacing)
  for edit own in metrics.types { code_widths(edit coder, edit widths, edit own) }
}

fn code_widths<C: Coder>(edit coder: C, edit model: Recent, edit own: TypeMetrics) fails Damaged {
  proved require model.tells_apart(1)
  claim model.tells_apart(1) and every symbol, _ in old own.widths { own.widths.has(symbol) }
  claim if (old coder).is_writing() { succeeds and coder.is_writing() and identical(own, old own) }

  for symbol in own.widths.keys().sorted() {
    invariant every known, _ in old own.widths { own.widths.has(known) }

    width = model.code(edit coder, 0, own.width(symbol))
    if width != own.width(symbol) { own.widths[symbol] = width }
  }
}
