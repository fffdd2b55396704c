# usage_ratios

Packs each user's usage-to-limit ratio into a 16-bit record, for fast scans. Packing rounds upward, so nobody who is over a limit appears to be under it.
