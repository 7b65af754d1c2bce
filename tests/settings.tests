// Which settings are learned, and which are refused because they could hide a loss.

import pipette { EnvelopeError, Liquid }
import random
import ./methods { Method }
import ./random_methods { any_edge, any_method }

test "a draw that's over before air could show is refused, counting its partial step" {
  liquid = Liquid { flow: 27, settle_ticks: 25 }
  method = Method { liquid, viscosity: 0.19, smallest: 265, largest: 265 }
  expect method.learn(each(0..50)) fails EnvelopeError(_)
}

test "a draw is refused if one bubble could come before air would show, and one after the stop" {
  liquid = Liquid { flow: 21, settle_ticks: 542, tolerance: 84 }
  method = Method { liquid, viscosity: 4.14, smallest: 274, largest: 274 }
  expect method.learn(each(0..20)) fails EnvelopeError.too_faint(274)
  expect Method { ..method, smallest: 400, largest: 400 }.learn() succeeds
}

fn Method.refusal(self) -> Text? {
  _ = @learn() catch EnvelopeError(error) { return "{error}" }
  none
}

test "a refusal names the setting to change, and changing it works" {
  (refused, advice, accepted) = each(
    (Liquid { flow: 2 }, "or the flow if it's slow", Liquid {}),
    (Liquid { flow: 5 }, "raise the flow", Liquid { flow: 10 }),
    (Liquid { tolerance: 80 }, "lower the tolerance", Liquid { tolerance: 40 }),
    (Liquid { tolerance: 100 }, "lower the tolerance", Liquid {}),
  )
  expect Method { liquid: refused, largest: 40_000 }.refusal() is some(message)
    and message.contains(advice)
  expect Method { liquid: accepted, largest: 40_000 }.refusal() is none
}

test "a liquid that would come to rest within a tick or two has to be drawn slower" {
  method = Method { liquid: Liquid { flow: 2_000 }, viscosity: 0.05, smallest: 100_000 }
  expect method.learn() fails EnvelopeError.flow_too_fast(100_000)
  expect Method { ..method, liquid: Liquid { flow: 400 } }.learn() succeeds
}

// The fastest of these take more suction than a vacuum has.
test "a very thick liquid is refused, or else it passes and a clot stops it in mid-stroke" {
  (flow, tolerance) = each((200, 15), (280, 15), (600, 15), (280, 60))
  liquid = Liquid { flow, settle_ticks: 5_000, tolerance }
  method = Method { liquid, viscosity: 40.0, smallest: 800_000, largest: 800_000 }
  envelope = method.learn() catch EnvelopeError(error) {
    expect error == :too_near_vacuum(800_000) and (flow == 600 or tolerance == 60)
    return
  }

  expect method.deliver(envelope, 800_000, method.filling(2_000)) is not none
  var lab = method.lab(method.spoiled(:clot, 200_000))
  fault = lab.fault_of(800_000, envelope) else panic("the transfer passed")
  expect fault.cause == :clot and fault.drawn < 500_000
}

test "kept curves are held to the limit on the loss" {
  expect Method {}.learn_from_kept_curves() fails EnvelopeError.volumes_too_far_apart(10_000)
  expect Method { smallest: 80_000 }.learn_from_kept_curves() succeeds

  slow = Method { liquid: Liquid { flow: 5 }, smallest: 20_000, largest: 20_000 }
  expect slow.learn_from_kept_curves() fails EnvelopeError.flow_too_slow
}

test "the thickest and fastest of the settings that are always learned stays under a vacuum" {
  liquid = Liquid { flow: 1_000, settle_ticks: 1_500, tolerance: 25 }
  method = Method { liquid, viscosity: 10.0, smallest: 1_000_000, largest: 1_000_000 }
  expect method.learn() succeeds
}

test "slow water is learned whatever the noise" (seed: Int) {
  expect Method { liquid: Liquid { flow: 10 }, smallest: 1_000, largest: 30_000 }.learn(
    seed
  ) succeeds
}

test "ordinary settings are learned at the edges of their ranges" (seed: Int) {
  set_time_limit(120s)
  var rng = random.new(seed)
  viscosity = any_edge(edit rng, 40, 1_000)

  // Where one step is just over the limit on the loss, air has to show from the very first tick.
  near_limit = List.filled_by(4, _ => rng.between(260, 330))
  for flow in [any_edge(edit rng, 1_500.ceil_div(viscosity), 1_000)] + near_limit {
    method = Method {
      liquid: Liquid {
        flow,
        settle_ticks: any_edge(edit rng, (3 * viscosity).ceil_div(2), 3 * viscosity),
        tolerance: 26 - any_edge(edit rng, 1, 26),
      },
      viscosity: F64(viscosity) / 100.0,
      smallest: 1_000,
      largest: rng.between(1_000, 20_000),
      vessel: :flat(14_000, 3_000),
    }

    expect method.learn(rng.below(1_000)) succeeds
  }
}

// The generated tests pass over a method that's refused, so this says how many may be.
test "about half of all methods are learned" {
  set_time_limit(120s)
  var rng = random.new(0), learned = 0
  for seed in 0..200 {
    method = any_method(edit rng)
    _ = method.learn(seed) catch EnvelopeError(_) {
      expect not method.is_ordinary()
      continue
    }

    learned += 1
  }

  expect (learned - 90).abs() <= 4
}
