// Finds how each letter is kerned against the space, in lines whose gaps may have been stretched.
//
// Gaps that are side by side were stretched alike, to within a grain. So the rest of the difference
// between them is that between their letters' kerns. Each type has its own.
import ./book { Symbol }
import ./layout { Glyph, Line, have_types }
import ./tally { Tally, median }

// Small enough that an adjustment less a kern is a Length.
type Kern = Int where -(1 << 55) < it < 1 << 55

pub type SpaceKerns { by_letter: Map<Symbol, Kern> = Map() }

pub fn SpaceKerns.after(self, symbol: Symbol) -> Kern { @by_letter.get(symbol) else 0 }

// How much wider a gap is than one beside it in its line, which follows another letter.
data Comparison { other: Symbol, excess: Int where -(1 << 57) < it < 1 << 57 }

// The letters of a line that have a gap after them, for as long as those are in one type.
type Run = List<Glyph>

// Returns the kerns of each type.
pub fn find(lines: [Line], type_count: Size) -> List<SpaceKerns> {
  proved require have_types(lines, type_count)
  claim result.size == type_count

  var runs = List.filled(type_count, List<Run>())
  for line in lines {
    ends = line.glyphs.filter(glyph => glyph.has_space_after)
    for run in ends.chunks_by(glyph => glyph.type_id) { runs[run[0].type_id].push(copy run) }
  }

  runs.map(own => find_in_type(own))
}

fn find_in_type(runs: [Run]) -> SpaceKerns {
  comparisons = compare_gaps(runs)

  // Each kern is judged by the others, so the first round's are only rough.
  var kerns = SpaceKerns {}
  for _ in 0..3 {
    kerns.add_to_all(-(kerns.commonest(comparisons) else 0))  // Most letters have no kern.
    for symbol, own in comparisons { kerns.by_letter[symbol] = kerns.likeliest(own) else 0 }
  }

  // Most lines aren't stretched alike unless they're ragged, and the space was misjudged.
  kerns.add_to_all(kerns.stretch_of_most(runs) else 0)
  kerns
}

// Has an entry for every letter that has a gap after it.
fn compare_gaps(runs: [Run]) -> Map<Symbol, List<Comparison>> {
  var comparisons = Map<Symbol, List<Comparison>>()
  for ends in runs {
    for at, own in ends {
      edit list = comparisons.get_or_insert(own.symbol, [])
      for beside in [at - 1, at + 1] {
        if ends.get(beside) is some(other) and other.symbol != own.symbol {
          list.push(Comparison { other: other.symbol, excess: own.adjustment - other.adjustment })
        }
      }
    }
  }

  comparisons
}

// The remainder makes a gap wider than its neighbor as often as narrower. So a letter only has a
// kern if its gaps lean one way by more than chance would, which is about the root of their number.
fn SpaceKerns.likeliest(self, comparisons: [Comparison]) -> Kern? {
  votes = comparisons.map(each => each.excess + @after(each.other))
  (wider, narrower) = (votes.count(vote => vote > 0), votes.count(vote => vote < 0))
  if (wider - narrower).abs() <= (12 * (wider + narrower)).isqrt() { return none }
  Kern.of(try median(votes))
}

fn SpaceKerns.commonest(self, comparisons: Map<Symbol, List<Comparison>>) -> Kern? {
  var votes = Tally()
  for symbol, own in comparisons { votes.add(@after(symbol), own.size.isqrt()) }
  Kern.of(try votes.commonest())
}

// Returns a stretch that every gap has in most of the runs that have several.
fn SpaceKerns.stretch_of_most(self, runs: [Run]) -> Kern? {
  var votes = Tally(), voters = 0
  for run in runs {
    stretches = run.map(glyph => glyph.adjustment - @after(glyph.symbol))
    if stretches.size < 2 { continue }
    voters += 1
    if stretches.all(each => each == stretches[0]) and Kern.of(stretches[0]) is some(stretch) {
      votes.add(stretch)
    }
  }

  usual = try votes.commonest()
  if votes.count(usual) > max(voters / 2, 2) { Kern.of(usual) } else { none }
}

fn SpaceKerns.add_to_all(edit self, amount: Kern) {
  for _, edit kern in @by_letter { kern = Kern.of(kern + amount) else 0 }
}
