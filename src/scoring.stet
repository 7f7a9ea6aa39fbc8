// Which results count for each speaker, and for each sound with each species, and for how long.
import ./history { History, OldRecording, Play }
import ./names { Name }
import ./steady { Instant }
import ./wear { Effect }

// A result may be given before a play has ended, and it doesn't count if that then wasn't heard.
fn counted_effect(play: Play) -> Effect? {
  if play.was_silent() { none } else { play.effect }
}

pub fn of_speaker(history: History, speaker: Str) -> List<Effect> {
  history.plays.filter_map(play => {
    if play.speaker == speaker { counted_effect(play) } else { none }
  })
}

// The results by sound and then by species, since a turn may ask about every such pair.
pub type Scorecard { by_sound: Map<Name, Map<Name, Score>> = Map() }

// `latest` is when the last of those plays began.
data Score { effects: List<Effect>, latest: Instant }

// The plays of this sound's present recording for this species that have a result, and weren't
// silent.
spec fn judged(plays: [Play], sound: Name, species: Name) -> [Play] {
  plays.filter(play => {
    play.sound == sound
      and play.old_recording is none
      and (play.target?.species else "unknown") == species
      and play.effect is not none
      and play.ending is not some(:withdrawn | :failed)
  })
}

spec fn Scorecard.sums_up(self, plays: [Play], sound: Name, species: Name) -> Bool {
  own = judged(plays, sound, species)
  score = @find(sound, species) else return own.is_empty()
  own.last()?.began == score.latest
    and score.effects.size == own.size
    and every i in 0..own.size { own[i].effect == score.effects[i] }
}

pub fn Scorecard.of(history: History) -> Scorecard {
  // A sound's score with a species has the results of its plays for that species since it was last
  // renewed, and no others.
  claim every sound: Name, species: Name { result.sums_up(history.plays, sound, species) }

  tally(history.plays, with_old: false).present
}

fn Scorecard.add(edit self, play: Play, effect: Effect) {
  edit by_species = @by_sound.get_or_insert(play.sound, Map())
  edit score = by_species.get_or_insert(play.species(), Score { effects: [], latest: play.began })
  score.effects.push(effect)
  score.latest = play.began
}

fn Scorecard.find(self, sound: Name, species: Name) -> read Score? {
  from self

  (try @by_sound.get(sound)).get(species)
}

// The species for which the sound has results, in order of name.
pub fn Scorecard.species_of(self, sound: Name) -> List<Name> {
  if @by_sound.get(sound) is some(by_species) { by_species.keys().sorted() } else { [] }
}

pub fn Scorecard.effects(self, sound: Name, species: Name) -> List<Effect> {
  @find(sound, species)?.effects else []
}

// If the sound is worn out for that species, when its last ignored play began.
pub fn Scorecard.worn_out_at(self, sound: Name, species: Name) -> Instant? {
  score = try @find(sound, species)
  if wear.is_worn_out(score.effects) { score.latest } else { none }
}

// No two recordings of a sound share a scorecard.
data Tally { present: Scorecard = Scorecard {}, replaced: Map<OldRecording, Scorecard> = Map() }

// Only `expire` needs the old recordings, so a turn or a reply doesn't spend time on them.
fn tally(plays: [Play], with_old: Bool) -> Tally {
  claim every sound: Name, species: Name { result.present.sums_up(plays, sound, species) }

  var cards = Tally {}
  for at, play in plays {
    invariant every sound: Name, species: Name {
      cards.present.sums_up(plays[..at], sound, species)
    }

    effect = counted_effect(play) else continue
    match play.old_recording {
      none => cards.present.add(play, effect)
      some(recording) => if with_old {
        cards.replaced.get_or_insert(recording, Scorecard {}).add(play, effect)
      }
    }
  }

  cards
}

// If this play's own recording is worn out for its species, when its last ignored play began.
fn Tally.worn_out_at(self, play: Play) -> Instant? {
  recording = play.old_recording else return @present.worn_out_at(play.sound, play.species())
  (try @replaced.get(recording)).worn_out_at(play.sound, play.species())
}

// Forgets the plays from before `oldest`, so that old results stop counting. A sound that wore out
// for a species after `rested` keeps those plays, since they're the only record of its long rest.
// It keeps them even if it has been renewed, since they still count for their speakers.
pub fn expire(edit history: History, oldest: Instant, rested: Instant) {
  // This runs for every request, and there's seldom an old play to look up.
  has_old = history.plays.any(play => play.began < oldest)
  cards = if has_old { tally(history.plays, with_old: true) } else { Tally {} }
  history.forget(play => {
    play.began >= oldest or (cards.worn_out_at(play) is some(worn) and worn > rested)
  })
}

// What the officer relies on, in terms of the results that the choices and the reports go by.
pub proof fn only_its_own_results_go(was: History, now: History, renewed: Name) {
  require now.is_renewal_of(was, renewed)

  claim every species: Name { Scorecard.of(now).find(renewed, species) is none }
  claim every sound: Name, species: Name {
    if sound != renewed {
      Scorecard.of(now).find(sound, species) == Scorecard.of(was).find(sound, species)
    }
  }

  claim every speaker: Name { of_speaker(now, speaker) == of_speaker(was, speaker) }

  // Every other sound's scores sum up the same plays as before.
  prove every sound: Name, species: Name {
    if sound != renewed {
      judged(now.plays, sound, species) == judged(was.plays, sound, species)
    }
  }

  // Each play counts for the same speaker as before, and in the same way.
  prove every i in 0..now.plays.size {
    now.plays[i].speaker == was.plays[i].speaker
      and counted_effect(now.plays[i]) == counted_effect(was.plays[i])
  }
}
