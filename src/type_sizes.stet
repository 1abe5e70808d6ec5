// Finds roughly how large each type is, before anything else is known of it.
import ./book { Book }
import ./full_stops { StopSteps }
import ./numbers { distance_limit }
import ./rows { Typical }
import ./tally { median }

pub fn typical_steps(book: Book) -> List<Typical> {
  proved require book.is_sound()
  claim result.size == book.type_names.count()

  var steps = List.filled(book.type_names.count(), List<Int>())
  var stop_steps = StopSteps()
  for page in book.pages {
    invariant every own in steps {
      every known in own { 0 < known < distance_limit }
    }

    for i in 1..page.size {
      (last, next) = (page[i - 1], page[i])
      (step, drop) = (next.x - last.x, (next.y - last.y).abs())

      // The step from a title of one letter to the line below says nothing about its size.
      if drop < step and (drop == 0 or next.type_id == last.type_id) {
        steps[last.type_id].push(step)
        stop_steps.note_step(last)
      }
    }
  }

  // A type with no steps of its own, such as that of a note's raised mark, goes by the commonest.
  sizes = steps.map(own => (own.size, median(own)))
  usual = sizes.max_by(((count, _)) => count)?.1 else 0
  List.filled_by(sizes.size, id => {
    (count, own) = sizes[id]
    Typical(if stop_steps.hide_size(id, count) { usual } else { own else usual })
  })
}
