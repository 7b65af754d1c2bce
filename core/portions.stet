// The portions of a distribution: which lists are refused, and which portions share a draw.

import ./envelope { Envelope, covers }
import ./fault { Cause }
import ./units { Nanoliters }

const least_portion = 1_000

// The destination is a site on the deck. `holds_liquid` marks a tube that already has something in
// it, which the tip mustn't carry to any other.
pub data Portion { destination: Int, volume: Nanoliters, holds_liquid: Bool = false }

// `portion` is the position in the list of the first one at fault. It's none for an unknown source.
pub data Refusal { cause: Cause, portion: Int? }

pub Refusal is Shown {
  fn text(self) -> Text {
    if @portion is some(index) { "portion {index}: {@cause}" } else { "the source: {@cause}" }
  }
}

// What a job has to keep within: the number of sites, the liquid that a tip takes, and the volumes
// that were learned.
pub data Limits { sites: Size, room: Nanoliters, learned: read Envelope }

// The figures are repeated here so that a change to `with_reserve` can't go unnoticed.
spec fn needed_for(total: Int) -> Int { 1_000 + (102 * total + 99) / 100 }

// A draw of this volume fits both the tip and the envelope's range.
pub spec fn Limits.fits(self, volume: Int) -> Bool {
  0 <= volume <= @room and covers(@learned, volume)
}

pub spec fn Limits.allows(self, portion: Portion) -> Bool {
  0 <= portion.destination < @sites
    and portion.volume >= 1_000
    and @fits(portion.volume)
    and @fits(needed_for(portion.volume))
}

// Fails unless the source is known, and each portion could be served from a draw of its own.
pub fn Limits.check(self, source: Int, portions: [Portion]) fails Refusal {
  claim succeeds == (0 <= source < @sites and every portion in portions { @allows(portion) })
  claim if fails Refusal(found) {
    if found.portion is some(first) {
      0 <= first < portions.size
        and not @allows(portions[first])
        and every index in 0..first { @allows(portions[index]) }
    } else {
      not (0 <= source < @sites)
    }
  }

  if not (0 <= source < @sites) { fail Refusal { cause: :no_such_site(source), portion: none } }

  for index, portion in portions {
    if @refusal(portion) is some(cause) { fail Refusal { cause, portion: index } }
  }
}

fn Limits.refusal(self, portion: Portion) -> Cause? {
  if not (0 <= portion.destination < @sites) { return :no_such_site(portion.destination) }
  if portion.volume < least_portion { return :portion_too_small }

  alone = with_reserve(portion.volume)
  if alone > @room { return :over_capacity }
  if covers(@learned, portion.volume) and covers(@learned, alone) { return none }
  :volume_not_learned
}

// A draw comes up a little short, as the air in the tip stretches and as late trouble goes unseen.
// The reserve is there to be short instead of the last portion.
fn with_reserve(total: Size) -> Int { total + 1_000 + total.ceil_div(50) }

pub spec fn counts_as_marked(source: Int, portions: [Portion], index: Int) -> Bool {
  0 <= index < portions.size
    and (portions[index].holds_liquid
      or portions[index].destination == source
      or any earlier in 0..index { portions[earlier].destination == portions[index].destination })
}

// Also marks each portion whose tube is the source, or came earlier in the list.
pub fn with_implied_marks(source: Int, portions: [Portion]) -> List<Portion> {
  claim result.size == portions.size
  claim every index, portion in portions {
    result[index] == Portion { ..portion, holds_liquid: counts_as_marked(source, portions, index) }
  }

  var marked = List<Portion>(), used = Set.of([source])
  for at, portion in portions {
    invariant every site: Int {
      used.has(site)
        == (site == source or any earlier in 0..at { portions[earlier].destination == site })
    }

    holds_liquid = portion.holds_liquid or used.has(portion.destination)
    marked.push(Portion { ..portion, holds_liquid })
    used.add(portion.destination)
  }

  marked
}

// One filling of the tip: how many portions it's for, and its volume with the reserve.
pub data Draw { count: Size, volume: Nanoliters }

pub spec fn total_of(portions: [Portion]) -> Int { portions.sum(portion => portion.volume) }

// Takes as many of the waiting portions as fit, but none past a marked one.
pub fn Limits.next_draw(self, waiting: [Portion]) -> Draw {
  claim result.count <= waiting.size
  claim if waiting.size > 0 and @allows(waiting[0]) { result.count > 0 }
  claim every index in 0..result.count - 1 { not waiting[index].holds_liquid }
  claim if result.count > 0 {
    result.volume == needed_for(total_of(waiting[..result.count])) and @fits(result.volume)
  }

  claim result.count == waiting.size
    or (result.count > 0 and waiting[result.count - 1].holds_liquid)
    or not @fits(needed_for(total_of(waiting[..result.count + 1])))

  var draw = Draw { count: 0, volume: 0 }, total: Nanoliters = 0
  for index, portion in waiting {
    volume = with_reserve(total + portion.volume)
    if volume > @room or not covers(@learned, volume) { break }

    total += portion.volume
    draw = Draw { count: index + 1, volume }
    if portion.holds_liquid { break }
  }

  draw
}
