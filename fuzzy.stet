// Controllers that are written as overlapping rules in their author's own terms.

pub module

must only panic explicitly

import ./core/design
import ./core/shapes

pub type Shape = shapes.Shape
pub type Term = design.Term
pub type Input = design.Input
pub type Action = design.Action
pub type Design = design.Design
pub type DesignError = design.DesignError
