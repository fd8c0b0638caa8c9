// Edits a controller's constants and lookup tables in its memory image, in physical units, plans
// how to send a tune to the running car, and carries a tune over to rearranged firmware. README.md
// has an example.

pub module

import ./core/batch
import ./core/description
import ./core/encoding
import ./core/image
import ./core/layout
import ./core/problem
import ./core/report
import ./core/tune
import ./core/words

pub type Description = description.Description
pub type Definition = description.Definition
pub type Address = description.Address
pub type Shape = description.Shape
pub type MapAxes = description.MapAxes
pub type Order = description.Order
pub type Storage = encoding.Storage
pub type ByteOrder = words.ByteOrder

pub type Layout = layout.Layout
pub type InvalidDescription = layout.InvalidDescription
pub type Flaw = layout.Flaw

pub type Tune = tune.Tune
pub type Image = image.Image
pub type Problem = problem.Problem
pub type Reason = problem.Reason
pub type OutOfRange = problem.OutOfRange

pub type Report = report.Report
pub type Entry = report.Entry
pub type Outcome = report.Outcome
pub type Obstacle = report.Obstacle
pub type Warning = report.Warning
pub type Concern = report.Concern

pub type Batch = batch.Batch
pub type Write = batch.Write
pub type Refusal = batch.Refusal
