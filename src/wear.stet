// What the officer's results say about a sound or a speaker. Results are listed oldest first.

pub type Effect = worked | ignored

pub table Verdict | label: Str {
  worn_out        | "worn out"
  wearing_out     | "wearing out"
  too_few_results | "too few results"
  working         | "working"
}

// This many results make a verdict, and a deterrent that's ignored this many times running is worn
// out.
const enough = 3

// How many of the latest results count as recent.
pub const recent_count = 5

// How much to favor it. Each result moves the weight a third of the way toward its top or its
// bottom, so old ones fade. It never reaches 0, so a poor deterrent still gets a chance to recover.
pub type Weight = Int where 10 <= it <= 100

pub fn weight(effects: [Effect]) -> Weight {
  var favor: Weight = 55
  for effect in effects {
    favor = (2 * favor + if effect is :worked { 100 } else { 10 }) / 3
  }

  favor
}

pub fn is_worn_out(effects: [Effect]) -> Bool {
  effects.size >= enough and successes(effects.last_items(enough)) == 0
}

pub fn verdict(effects: [Effect]) -> Verdict {
  if effects.size < enough { return :too_few_results }
  if is_worn_out(effects) { return :worn_out }

  (earlier, recent) = split(effects)
  has_dropped = earlier.size >= enough and percent(earlier) - percent(recent) >= 30
  if percent(recent) < 50 or has_dropped { :wearing_out } else { :working }
}

// The earlier results, and the recent ones.
pub fn split(effects: [Effect]) -> ([Effect], [Effect]) {
  recent = effects.last_items(recent_count)
  (effects[..effects.size - recent.size], recent)
}

pub fn successes(effects: [Effect]) -> Int { effects.count(effect => effect is :worked) }

fn percent(effects: [Effect]) -> Int { 100 * successes(effects) / effects.size }
