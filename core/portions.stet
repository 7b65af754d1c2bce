// The portions of a distribution: which lists are refused, and which portions share a draw.

import ./envelope { Envelope, covers }
import ./fault { Cause }
import ./units { Nanoliters }

const least_portion = 1_000

// The destination is a site on the deck. `holds_liquid` marks a tube that already has something in
// it, which the tip mustn't carry to any other.
pub data Portion { destination: Int, volume: Nanoliters, holds_liquid: Bool = false }

// `portion` is the position in the list of the first one at fault. It's none for an unknown source.
pub data Refusal { cause: Cause, portion: Int? }

pub Refusal is Shown {
  fn text(self) -> Text {
    if @portion is some(index) { "portion {index}: {@cause}" } else { "the source: {@cause}" }
  }
}

// What a job has to keep within: the number of sites, the liquid that a tip takes, and the volumes
// that were learned.
pub data Limits { sites: Size, room: Nanoliters, learned: read Envelope }

// Fails unless the source is known, and each portion could be served from a draw of its own.
pub fn Limits.check(self, source: Int, portions: [Portion]) fails Refusal {
  if not (0 <= source < @sites) { fail Refusal { cause: :no_such_site(source), portion: none } }

  for index, portion in portions {
    if @refusal(portion) is some(cause) { fail Refusal { cause, portion: index } }
  }
}

fn Limits.refusal(self, portion: Portion) -> Cause? {
  if not (0 <= portion.destination < @sites) { return :no_such_site(portion.destination) }
  if portion.volume < least_portion { return :portion_too_small }

  alone = with_reserve(portion.volume)
  if alone > @room { return :over_capacity }
  if covers(@learned, portion.volume) and covers(@learned, alone) { return none }
  :volume_not_learned
}

// A draw comes up a little short, as the air in the tip stretches and as late trouble goes unseen.
// The reserve is there to be short instead of the last portion.
fn with_reserve(total: Size) -> Int { total + 1_000 + total.ceil_div(50) }

// Also marks each portion whose tube is the source, or came earlier in the list.
pub fn with_implied_marks(source: Int, portions: [Portion]) -> List<Portion> {
  var marked = List<Portion>(), used = Set.of([source])
  for portion in portions {
    holds_liquid = portion.holds_liquid or used.has(portion.destination)
    marked.push(Portion { ..portion, holds_liquid })
    used.add(portion.destination)
  }

  marked
}

// One filling of the tip: how many portions it's for, and its volume with the reserve.
pub data Draw { count: Size, volume: Nanoliters }

// Takes as many of the waiting portions as fit, but none past a marked one.
pub fn Limits.next_draw(self, waiting: [Portion]) -> Draw {
  var draw = Draw { count: 0, volume: 0 }, total: Nanoliters = 0
  for index, portion in waiting {
    volume = with_reserve(total + portion.volume)
    if volume > @room or not covers(@learned, volume) { break }

    total += portion.volume
    draw = Draw { count: index + 1, volume }
    if portion.holds_liquid { break }
  }

  draw
}
