// Typed, time-sortable identifiers that fit in 64 bits.

pub module

must not panic

import ./generator
import ./id
import ./layout
import ./reserving

pub type Id<Kind> = id.Id<Kind>

pub type Layout = layout.Layout
pub type Parts = layout.Parts
pub type Field = layout.Field
pub type BadLayout = layout.BadLayout
pub type OutOfRange = layout.OutOfRange

pub type Generator<Kind> = generator.Generator<Kind>
pub type Refusal = generator.Refusal
pub type BadResume = generator.BadResume
pub type Lead = generator.Lead

pub type ReservingGenerator<Kind> = reserving.ReservingGenerator<Kind>
pub type NegativeSpan = reserving.NegativeSpan
pub type ReservingRefusal<Kind> = reserving.ReservingRefusal<Kind>
