// Compares traced neurons by the position and direction of their twigs.

pub module

import ./tree

pub type Position = tree.Position
pub type Node = tree.Node
pub type Tree = tree.Tree
pub type TreeError = tree.TreeError
