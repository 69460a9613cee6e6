// Rounds a curve's share to the percent that the exact fraction would have.
import big
import ./curve { Curve, Drop, Share, whole }

// A half rounds up.
pub fn nearest_percent(share: Int) -> Int { (share + whole / 200) / (whole / 100) }

// This is `share_after` for rounding to a percent. Each drop loses up to a billionth, which can
// take a share under a half percent. So one that's that near is worked out again without loss.
pub fn share_to_show(curve: Curve, days: Int) -> Share? {
  claim (result is none) == (curve.share_after(days) is none)

  // It rounds just as Kaplan and Meier's exact fraction does.
  claim if result is some(share) {
    spec (percent, count) = (nearest_percent(share), drops_by(curve, days))
    spec (kept, watched) = (all_kept(curve.drops, count), all_watched(curve.drops, count))
    (2 * percent - 1) * watched <= 200 * kept < (2 * percent + 1) * watched
  }

  share = try curve.share_after(days)
  count = drops_by(curve, days)
  proof loses_little(curve, count)
  if nearest_percent(share) == nearest_percent(share + count) { return share }
  exact_share(curve.drops, count)
}

fn drops_by(curve: Curve, days: Int) -> Size {
  claim result <= curve.drops.size
    and every i, drop in curve.drops { (i < result) == (drop.days <= days) }

  curve.drops.find_where(drop => drop.days > days) else curve.drops.size
}

fn exact_share(drops: [Drop], count: Size) -> Share {
  proved require count <= drops.size and all_watched(drops, count) > 0
  claim result * all_watched(drops, count)
    <= whole * all_kept(drops, count)
    < (result + 1) * all_watched(drops, count)

  var kept = big.Integer.from_int(whole), watched = big.Integer.from_int(1)
  for i in 0..count {
    invariant kept.value() == whole * all_kept(drops, i)
    invariant watched.value() == all_watched(drops, i)

    kept = kept.mul_int(drops[i].watched - drops[i].left)
    watched = watched.mul_int(drops[i].watched)
  }

  kept.div_rem_floor(watched)?.quotient.to_int() else panic("it's a share of someone")
}

// After `count` drops, the exact share is `all_kept` over `all_watched`.
spec fn all_kept(drops: [Drop], count: Int) -> Int {
  require count <= drops.size

  if count <= 0 { return 1 }
  all_kept(drops, count - 1) * (drops[count - 1].watched - drops[count - 1].left)
}

spec fn all_watched(drops: [Drop], count: Int) -> Int {
  require count <= drops.size

  if count <= 0 { 1 } else { all_watched(drops, count - 1) * drops[count - 1].watched }
}

proof fn loses_little(curve: Curve, count: Int) {
  require 0 <= count <= curve.drops.size

  spec share = if count == 0 { whole } else { curve.drops[count - 1].share }
  spec (kept, watched) = (all_kept(curve.drops, count), all_watched(curve.drops, count))
  claim watched > 0 and share * watched <= whole * kept <= (share + count) * watched

  decreases count

  if count == 0 { return }
  loses_little(curve, count - 1)
  drop = curve.drops[count - 1]
  proof loses_one_more(
    if count == 1 { whole } else { curve.drops[count - 2].share },
    count - 1,
    whole * all_kept(curve.drops, count - 1),
    all_watched(curve.drops, count - 1),
    drop.watched - drop.left,
    drop.watched,
  )
}

// If `share` is at most `lost` under `top` over `bottom`, a drop leaves it at most one more under.
proof fn loses_one_more(share: Int, lost: Int, top: Int, bottom: Int, kept: Int, watched: Int) {
  require share >= 0 and lost >= 0 and bottom > 0 and 0 <= kept <= watched and watched > 0
  require share * bottom <= top <= (share + lost) * bottom

  spec next = share * kept / watched
  claim next * (bottom * watched) <= top * kept <= (next + lost + 1) * (bottom * watched)

  proof mul_monotonic(next * watched, share * kept, bottom)
}
