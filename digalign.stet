// Aligns a newer scan of an excavation with an older one.

import ./src/rigid

pub type Vector = rigid.Vector
pub type Transform = rigid.Transform

// Returns the transform that leaves every point where it is.
export fn identity() -> Transform { Transform.identity() }
