// The changes that the search for a better mosaic can make.

// A cell takes `shot`, and gives its own screenshot to `partner`, which had `shot`. With no partner
// it takes one of that screenshot's spare uses.
pub data Swap { shot: Size, partner: Size? }

// A swap that lowers the total by `gain`. The scores are those after the swap.
pub data Offer { swap: Swap, gain: Int, score: i32, partner_score: i32 = 0 }
