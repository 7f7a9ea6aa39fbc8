# Notes

## Open questions
- **Should anything play when no flock is reported?** Nothing does. Sound with no birds to scare only
  teaches them to ignore it, and with no position there's no telling which speaker is safe.
- **How wide is "between"?** A speaker is used only if birds that fly straight away from it get farther
  from the runway. That rules out every flock that lies between the two, and near misses as well. It's
  asked of every reported flock, even one that's out of the speaker's reach.
- **When does a report of a flock lapse?** An old sighting stops prompting plays, but it rules out
  speakers until the officer says that the flock has gone.
- **Does an aircraft movement end by itself?** No. A late aircraft is still coming, so its hold lasts
  until it's released.

## Rules that must always hold
1. Nothing starts to play during a hold: an aircraft movement, or a quiet period.
2. A new hold stops what's playing. Once my hold has been acknowledged, the airfield is silent.
3. No speaker is chosen while a flock that I reported lies between it and the runway.
4. Every sound gets its minimum rest, even if the daemon restarts or someone sets the clock.
5. A play that was missed is never made up, so there's no burst of noise after a hold.
6. Nothing that the daemon has acknowledged is lost in a crash or a power cut.
