// Controllers that are written as overlapping rules in their author's own terms.

pub module

must only panic explicitly

import ./core/shapes

pub type Shape = shapes.Shape
