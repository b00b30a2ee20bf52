// Compares traced neurons by the position and direction of their twigs.

pub module

import ./swc
import ./tree

pub type Position = tree.Position
pub type Node = tree.Node
pub type Tree = tree.Tree
pub type TreeError = tree.TreeError
pub type SwcError = swc.SwcError

// Reads and checks the text of an SWC file.
pub fn read_swc(text: Str) -> Tree fails SwcError | TreeError { Tree(swc.parse(text)) }
