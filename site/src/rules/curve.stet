// A staying curve is Kaplan and Meier's estimate of the share of a group that stays longer than
// each length of time. An unfinished stay counts for as long as it has lasted, and is then set
// aside without lowering the curve.
import ./stays { Stay }

// Shares are in billionths and are rounded down, so one that's exactly a half is never just over.
pub const whole = 1_000_000_000
pub type Share = Int where 0 <= it <= whole

// Of the `watched` people who stayed at least `days`, `left` went just then, and `share` remains.
pub data Drop { days: Size, watched: Size, left: Size, share: Share }

pub type Curve {
  pub readonly stays: List<Stay>,
  pub readonly drops: List<Drop>,
  pub readonly length: Size,
}
  // The curve is exactly as long as the longest stay.
  claim @stays.any(stay => stay.days == @length)
  claim every stay in @stays { stay.days <= @length }
  // It drops only where someone left, and counts just those who did.
  claim every drop in @drops { is_true_to(drop, @stays) and drop.days <= @length }
  // It drops wherever someone left.
  claim every stay in @stays {
    not stay.has_left or @drops.any(drop => drop.days == stay.days)
  }
  // It never doubles back or rises.
  claim every i in 1..@drops.size {
    @drops[i - 1].days < @drops[i].days and @drops[i - 1].share >= @drops[i].share
  }
  claim every later in 0..@drops.size {
    every earlier in 0..later { @drops[earlier].days < @drops[later].days }
  }
  // Each drop keeps as much of the share before it as stayed on of those who were watched.
  claim every i, drop in @drops {
    follows_from(drop, if i == 0 { whole } else { @drops[i - 1].share })
  }
  // It ends no higher than the share of its people who are still here.
  claim (@drops.last()?.share else whole) * @stays.size
    <= whole * @stays.count(stay => not stay.has_left)

spec fn follows_from(drop: Drop, share: Int) -> Bool {
  drop.watched > 0 and drop.share == share * (drop.watched - drop.left) / drop.watched
}

spec fn is_true_to(drop: Drop, stays: [Stay]) -> Bool {
  drop.left > 0
    and drop.left == stays.count(stay => stay.has_left and stay.days == drop.days)
    and drop.watched == stays.count(stay => stay.days >= drop.days)
}

pub fn curve_of(stays: [Stay]) -> Curve? {
  claim (result is none) == stays.is_empty()
  claim if result is some(curve) { curve.stays == stays }

  longest = try stays.max_by(stay => stay.days)
  var drops = List<Drop>(), share: Share = whole, reached = -1
  while next_departure(stays, reached) is some(days) {
    invariant every drop in drops { drop.days <= reached and drop.share >= share }
    invariant every stay in stays {
      if stay.has_left and stay.days <= reached { drops.any(drop => drop.days == stay.days) }
    }

    // Setting unfinished stays aside can only make the curve fall faster than the headcount.
    invariant share * stays.size <= whole * not_gone_by(stays, reached)

    watched = stays.count(stay => stay.days >= days)
    left = stays.count(stay => stay.has_left and stay.days == days)
    spec remaining = not_gone_by(stays, reached)
    proof falls_as_far(share, stays.size, remaining, watched, left)
    share = part_of(share, watched - left, watched)
    drops.push(Drop { days, watched, left, share })
    reached = days
  }

  prove share == (drops.last()?.share else whole)
  Curve { stays, drops, length: longest.days }
}

spec fn not_gone_by(stays: [Stay], days: Int) -> Int {
  stays.count(stay => not stay.has_left or stay.days > days)
}

// Those who leave are at least as large a part of the `watched` as of all the `remaining`.
proof fn falls_as_far(share: Int, total: Int, remaining: Int, watched: Int, left: Int) {
  require share >= 0 and total >= 0 and 0 < left <= watched <= remaining
  require share * total <= whole * remaining
  claim share * (watched - left) / watched * total <= whole * (remaining - left)

  next = share * (watched - left) / watched
  prove next * watched <= share * (watched - left)
}

fn part_of(share: Share, kept: Int, total: Int) -> Share {
  require 0 <= kept <= total and total > 0
  claim result <= share

  share * kept / total
}

// Returns the length of the shortest finished stay that's longer than `reached`.
fn next_departure(stays: [Stay], reached: Int) -> Size? {
  claim if result is some(days) {
    days > reached and stays.any(stay => stay.has_left and stay.days == days)
  }

  claim every stay in stays {
    if stay.has_left and stay.days > reached { result is some(days) and days <= stay.days }
  }

  var next: Size? = none
  for stay in stays {
    if stay.has_left and stay.days > reached { next = min(stay.days, next else stay.days) }
  }

  next
}

// Returns the share that stays longer than `days`, or none if nobody has been watched that long.
pub fn Curve.share_after(self, days: Int) -> Share? {
  claim (result is none) == @stays.all(stay => stay.days < days)

  // It's the share that the latest drop left, counting one on that very day.
  claim if result is some(share) {
    every i, drop in @drops {
      if drop.days <= days and (i + 1 == @drops.size or days < @drops[i + 1].days) {
        share == drop.share
      }
    }
  }

  // It's 100% just until someone leaves, however many stays are unfinished.
  claim if result is some(share) {
    (share == whole) == not @stays.any(stay => stay.has_left and stay.days <= days)
  }

  if days > @length { return none }
  @drops.last_where(drop => drop.days <= days)?.share else whole
}

// Returns the first length at which the curve gives a half or less. That can come before half of
// its people have left, on the strength of a few who joined early.
pub fn Curve.halved_after(self) -> Size? {
  claim if 2 * @stays.count(stay => not stay.has_left) <= @stays.size { result is not none }
  claim if result is some(days) {
    days <= @length and @share_after(days) is some(share) and 2 * share <= whole
  }

  claim every earlier in 0..(result else @length + 1) {
    @share_after(earlier) is some(share) and 2 * share > whole
  }

  @drops.first_where(drop => drop.share <= whole / 2)?.days
}
