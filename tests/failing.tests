// A bench that goes wrong partway through a job.

import pipette/hardware { Head, Place, Reading, Stall }
import pipette/simulator { Bench, Defects }

// It gets its defects as the head sets out for `site` on visit number `visit`, and loses them with
// that tip. Their `first_stall` counts from that sideways move.
pub data Failing { bench: Bench, defects: Defects, site: Int, visit: Int = 1, visits: Int = 0 }

pub Failing is Head {
  fn move_height(edit self, microns: Int) fails Stall {
    with Head = edit @bench { Head.move_height(microns) }
  }

  fn move_plunger(edit self, nanoliters: Int) fails Stall {
    with Head = edit @bench { Head.move_plunger(nanoliters) }
  }

  fn fit_tip(edit self) fails Stall {
    with Head = edit @bench { Head.fit_tip() }
  }

  fn sample(edit self) -> Reading {
    with Head = edit @bench { Head.sample() }
  }

  fn drop_tip(edit self) fails Stall {
    @bench.defects = Defects {}
    with Head = edit @bench { Head.drop_tip() }
  }

  fn go_to(edit self, place: Place) fails Stall {
    if place == :tube(@site) {
      @visits += 1
      if @visits == @visit {
        @bench.defects = Defects { ..@defects, first_stall: @bench.moves + @defects.first_stall }
      }
    }

    with Head = edit @bench { Head.go_to(place) }
  }
}
