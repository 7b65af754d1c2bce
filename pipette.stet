// A pipetting driver that senses a liquid's surface, follows it downward, and reads the pressure
// curve for clots, foam and sucked air.

pub module

import ./core/deck
import ./core/envelope
import ./core/shape
import ./core/units

pub type Microns = units.Microns
pub type Nanoliters = units.Nanoliters
pub type Suction = units.Suction

pub type Section = shape.Section
pub type Shape = shape.Shape
pub type ShapeError = shape.ShapeError

pub type Deck = deck.Deck
pub type TooHigh = deck.TooHigh
pub type Tube = deck.Tube

pub type Curve = envelope.Curve
pub type Envelope = envelope.Envelope
pub type EnvelopeError = envelope.EnvelopeError
pub type Flow = envelope.Flow
pub type Liquid = envelope.Liquid
pub type Percent = envelope.Percent
pub type SettleTicks = envelope.SettleTicks
