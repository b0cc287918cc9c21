// Describes scattered pieces of memory, and copies them to and from a transfer buffer in portions.

pub module

import ./layout

pub type Element = layout.Element
pub type Layout = layout.Layout
pub type TooLarge = layout.TooLarge
