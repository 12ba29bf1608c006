// Where the routing can send a cost.

// Each funder has two outlets.
pub fn direct_outlet(funder_at: Size) -> Size { 2 * funder_at }

pub fn overhead_outlet(funder_at: Size) -> Size { 2 * funder_at + 1 }
