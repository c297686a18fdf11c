// Grows, shrinks and repairs one-bit product silhouettes, sixty-four pixels at a time.

pub module

import ./src/brush
import ./src/mask

pub type Mask = mask.Mask
pub type Side = mask.Side
pub type Rect = mask.Rect
pub type BadPixels = mask.BadPixels
pub type Brush = brush.Brush
pub type EmptyBrush = brush.EmptyBrush
