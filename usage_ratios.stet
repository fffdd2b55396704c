// Packs each user's usage-to-limit ratio into a 16-bit record, for fast scans.

pub module

import ./ratio

pub type Ratio = ratio.Ratio
pub type Threshold = ratio.Threshold
