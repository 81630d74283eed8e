// The challenge's count of baskets: what's in the barn, each year's feast, and how it all ends.
import json { Json }

pub const challenge_years = 13
pub const opening_baskets = 10

// After a feast, any baskets over this many spoil.
pub const most_kept = 12

// This many hungry years lose.
pub const hungry_limit = 3

// A win has this many stars, less one for each hungry year.
pub const most_stars = 3

// The baskets that the village wants at the end of a year, which is counted from 1.
pub fn feast(year: Int) -> Int {
  if year <= 4 { 30 } else if year <= 8 { 33 } else { 35 }
}

// A finished year's line in the Record.
pub data Entry is Json {
  picked: Int,
  spent: Int,
  eaten: Int,
  spoiled: Int,
  left: Int,
  is_hungry: Bool,
  shut_offs: Int,
  sweet_litres: Int,
}

pub type Outcome = lost | won(stars: Int)

// `picked`, `spent` and `shut_offs` are this year's so far.
pub type Barn {
  pub readonly baskets: Int,
  pub readonly picked: Int,
  pub readonly spent: Int,
  pub readonly shut_offs: Int,
  pub readonly record: List<Entry>,
}
  // The first 10 baskets and all that were picked are spent, eaten, spoiled or in the barn.
  claim 10 + @record.sum(entry => entry.picked) + @picked
    == @record.sum(entry => entry.spent + entry.eaten + entry.spoiled) + @spent + @baskets
  claim @baskets >= 0 and @picked >= 0 and @spent >= 0 and @shut_offs >= 0
  // Each year adds up by itself too, from what the one before it left.
  claim @baskets == left_after(@record, @record.size) + @picked - @spent
  claim every at, entry in @record { entry.is_fair(at + 1, left_after(@record, at)) }
  // Nothing comes after year 13, or after the third hungry year.
  claim @record.size <= 13
  claim @record.is_empty() or @record[..@record.size - 1].count(entry => entry.is_hungry) < 3

pub Barn is Json

spec fn left_after(record: [Entry], years: Int) -> Int {
  if 1 <= years <= record.size { record[years - 1].left } else { 10 }
}

// Says that this year's feast went by the rules, given the baskets that the year began with.
spec fn Entry.is_fair(self, year: Int, began_with: Int) -> Bool {
  had = began_with + @picked - @spent
  wanted = if year >= 9 { 35 } else if year >= 5 { 33 } else { 30 }
  min(min(@picked, @spent), min(@shut_offs, @sweet_litres)) >= 0
    and had >= 0
    and @is_hungry == (had < wanted)
    and if @is_hungry {
      @eaten == had and @spoiled == 0 and @left == 0
    } else {
      @eaten == wanted and @left == min(had - wanted, 12) and @spoiled == had - wanted - @left
    }
}

pub fn Barn.new() -> Barn {
  Barn { baskets: opening_baskets, picked: 0, spent: 0, shut_offs: 0, record: [] }
}

pub fn Barn.hungry_years(self) -> Int { @record.count(entry => entry.is_hungry) }

// This is none until the challenge has ended.
pub fn Barn.outcome(self) -> Outcome? {
  spec hungry = @record.count(entry => entry.is_hungry)
  claim (result is none) == (hungry < 3 and @record.size < 13)
  claim (result is some(:lost)) == (hungry == 3)
  claim if result is some(:won(stars)) { stars == 3 - hungry and 1 <= stars <= 3 }

  if @hungry_years() >= hungry_limit { return :lost }
  if @record.size < challenge_years { return none }
  :won(most_stars - @hungry_years())
}

// The year that's being played, or the one in which the challenge ended.
pub fn Barn.year(self) -> Int {
  if @outcome() is none { @record.size + 1 } else { @record.size }
}

// A move costs more than the barn has.
pub data Shortfall { baskets: Int }

pub fn Barn.pay(edit self, price: Size) {
  claim fails == (price > old @baskets)
  claim if fails Shortfall { baskets: lacking } { lacking == price - old @baskets }
  claim if fails {
    identical(self, old self)
  } else {
    identical(self, Barn { ..old self, baskets: @baskets, spent: @spent })
      and @baskets == old @baskets - price
  }

  if price > @baskets { fail Shortfall { baskets: price - @baskets } }
  @baskets -= price
  @spent += price
}

pub fn Barn.refund(edit self, price: Size) {
  proved require price <= @spent

  @baskets += price
  @spent -= price
}

pub fn Barn.enter_day(edit self, picked: Size, shut_offs: Size) {
  @baskets += picked
  @picked += picked
  @shut_offs += shut_offs
}

pub fn Barn.hold_feast(edit self, sweet_litres: Size) {
  proved require @outcome() is none

  wanted = feast(@record.size + 1)
  eaten = min(@baskets, wanted)
  left = min(@baskets - eaten, most_kept)
  @record.push(Entry {
    picked: @picked,
    spent: @spent,
    eaten,
    spoiled: @baskets - eaten - left,
    left,
    is_hungry: eaten < wanted,
    shut_offs: @shut_offs,
    sweet_litres,
  })

  (@baskets, @picked, @spent, @shut_offs) = (left, 0, 0, 0)
}
