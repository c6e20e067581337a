// Controllers that are written as overlapping rules in their author's own terms.

pub module

must only panic explicitly

import ./core/blending
import ./core/controller
import ./core/coverage
import ./core/decisions
import ./core/design
import ./core/errors
import ./core/receipts
import ./core/rules
import ./core/shapes

// What an author declares.
pub type Design = design.Design
pub type Input = design.Input
pub type Range = design.Range
pub type Term = design.Term
pub type Shape = shapes.Shape
pub type Action = design.Action
pub type DesignError = design.DesignError

// What runs, and what it returns.
pub type Controller = controller.Controller
pub type Rule = rules.Rule
pub type Decision = decisions.Decision
pub type Contribution = blending.Contribution
pub type Uncovered = coverage.Uncovered
pub type Receipt = receipts.Receipt
pub type Credit = receipts.Credit
pub type Error = errors.Error
