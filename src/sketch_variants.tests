// Versions of a generated log in which what's rare in most logs is common.
import ./model { Amount }
import ./sketches { BookSketch, MeaningSketch, Pick, Raw, Sketch, Step, pick }

data Choices { book: Pick, raw: Pick, gap: Pick, kind: Pick }

// A version rewrites steps, and needs some arbitrary numbers for each. It borrows those of the
// layout, which saves every other test from generating more. They go into the new step's gap and
// line, so the new sketch's model still doesn't depend on its layout.
fn choices_for(step: Step) -> Choices {
  layout = step.layout
  Choices { book: layout.repeat, raw: layout.remark, gap: layout.zone, kind: layout.spacing }
}

// In most generated logs little is current, and a rule fits one dictionary. In this version the
// dictionaries differ only in their scales and offsets, so a stretch can be long and cross them.
pub fn steadied(log: Sketch) -> Sketch {
  var steady = log
  for edit book in steady.books {
    scale = Amount { units: i32(pick([1, -1, 10, 5, 0], book.first_name)), places: book.spare % 2 }
    offset = Amount { units: i32(book.first_name % 2), places: 0 }
    (fine, states) = (Amount { units: 1, places: 2 }, MeaningSketch.named(:small(0), :small(1), 0))
    book = BookSketch {
      first_name: 0,
      meanings: [:scaled(scale, offset, 1), :scaled(scale, fine, 0), states, states],
      spare: 1,
    }
  }

  for edit step in steady.steps {
    choices = choices_for(step)
    raw = Raw.small(choices.raw % 4 - 1)
    if step.line is not :change(_, _) | :change_several(_, _) | :loss {
      step.line = :refresh(choices.book, 0, [:current(raw); 4])
    }
  }

  steady
}

// Few generated logs have an end with the same time as a value. In this version most records share
// a time, and many are current values or ends.
pub fn crowded(take sketch: Sketch) -> Sketch {
  for i, edit step in sketch.steps {
    choices = choices_for(step)
    if choices.gap % 3 != 1 { step.gap = :same_time }
    match (i + choices.kind) % 4 {
      0 => step.line = :refresh(choices.book, 0, [:current(:small(1)); 4])
      2 => step.line = :end
      else => {}
    }
  }

  sketch
}
