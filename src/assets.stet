// What a merchant can own, and a caravan can carry.
import ./atlas { GoodId, max_goods }
import ./market { Units }

pub type Asset = coins | good(GoodId)

pub type Load = Int where 1 <= it <= 1000

// The units of each good.
pub type Cargo = [Units; max_goods]
