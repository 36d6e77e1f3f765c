// Joins a timeline's periods into the stretches for which one person held the item.
import ./span { Span }
import ./timeline { Period }

pub data Stretch { holder: Text, span: Span }

pub fn stretches_of(periods: [Period]) -> List<Stretch> {
  var stretches = List<Stretch>()
  for period in periods {
    :held(holder) = period.spot.keeper else continue
    add_stretch(edit stretches, Stretch { holder, span: period.span })
  }

  stretches
}

// Lengthens the last stretch instead, if the same person has held the item all along.
fn add_stretch(edit stretches: List<Stretch>, take next: Stretch) {
  if edit stretches.last() is some(last)
      and last.holder == next.holder
      and last.span.until == next.span.from {
    last.span.until = next.span.until
  } else {
    stretches.push(next)
  }
}
