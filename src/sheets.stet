// The sheets on which studs bid for a year's young bulls, and the box that keeps them secret.
import json { Json }
import server/store
import ./game { StudId }
import ./herdbook { BullId }

pub type Dollars = Int where 0 <= it <= 10_000_000

pub type Outcome = outbid | limit_reached | over_budget | not_enough_cash | won
pub Outcome is Json

// It has no outcome until the hammer.
pub data Bid { bull: BullId, amount: Dollars, outcome: Outcome? = none }

// `budget` is the most that the stud will spend in this auction.
pub data Sheet { budget: Dollars?, bids: List<Bid> }

pub fn Sheet.is_unsettled(self) -> Bool { @bids.all(bid => bid.outcome is none) }

pub fn Sheet.wins(self) -> Int { @bids.count(bid => bid.outcome == :won) }

pub fn Sheet.spent(self) -> Int {
  @bids.sum(bid => if bid.outcome == :won { Int(bid.amount) } else { 0 })
}

// The route refuses a sheet that names a bull twice, but this type allows one. Taking the largest
// amount lets the claims on a lot's demand hold for any sheet, without relying on the route.
pub fn Sheet.top_bid_for(self, bull: BullId) -> Int? {
  claim match result {
    some(top) => (any bid in @bids { bid.bull == bull and bid.amount == top })
      and every bid in @bids { bid.bull != bull or bid.amount <= top }
    none => every bid in @bids { bid.bull != bull }
  }

  @bids.filter(bid => bid.bull == bull).map(bid => Int(bid.amount)).max()
}

// Each stud has its own slot, so the box doesn't record the order in which the sheets came.
pub type SealedBox { slots: List<Sheet?> }
  claim every slot in @slots {
    if slot is some(sheet) { sheet.is_unsettled() }
  }

pub SealedBox is store.Row
pub SealedBox is Equal

pub fn SealedBox.new(studs: Size) -> SealedBox { SealedBox { slots: List.filled(studs, none) } }

pub fn SealedBox.put(edit self, stud: StudId, take sheet: Sheet) {
  proved require sheet.is_unsettled()

  @slots[stud] = sheet
}

pub fn SealedBox.size(self) -> Int { @slots.size }

pub fn SealedBox.has_sheet(self, stud: StudId) -> Bool { @slots[stud] is not none }

// Each stud's sheet, if it sent one. This is the only way to read them.
pub fn SealedBox.open(self) -> [Sheet?] { @slots }
