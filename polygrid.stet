// A grid whose pieces cover several cells, in any shape.

pub module

must only panic explicitly

import ./geometry
import ./shape as shapes

pub type Cell = geometry.Cell
pub type Point = geometry.Point
pub type Pose = geometry.Pose
pub type Rotation = geometry.Rotation
pub type Shape = shapes.Shape
pub type ShapeError = shapes.ShapeError
