import ../simulator { Bench, Defects }
import ./deck { Deck }

type Amount = Int where 0 <= it <= 900
type Step = draw(Amount) | dispense(Amount) | give_back(Amount) | change_tip

test "the ledger counts just the moves that the motor made" (steps: List<Step>, first_stall: u8) {
  var plunger = Plunger.new(1_000, 100), bench = Bench.new(Deck.new([]), 1_000)
  var drawn = 0, dispensed = 0, discarded = 0, returned = 0
  bench.defects = Defects { first_stall, stalls: 2 }
  with Head = edit bench {
    for step in steps {
      held = drawn - dispensed - discarded
      {
        match step {
          :draw(amount) => if held + amount <= 900 {
            plunger.draw_to(held + amount)
            drawn += amount
          }
          :dispense(amount) => if amount <= held {
            plunger.dispense_to(held - amount)
            dispensed += amount
          }
          :give_back(amount) => if amount <= held {
            plunger.return_to(held - amount)
            drawn -= amount
            returned += amount
          }
          :change_tip => {
            plunger.drop_tip()
            discarded += held
            plunger.fit_tip()
          }
        }
      } catch Stall(_) {}

      expect plunger.ledger
        == Ledger { drawn, dispensed, discarded, held: drawn - dispensed - discarded, returned }
    }
  }
}
