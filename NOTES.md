# Notes

## Open questions
- **Should anything play when no flock is reported?** Nothing does. Sound with no birds to scare only
  teaches them to ignore it, and with no position there's no telling which speaker is safe.
- **How wide is "between"?** A speaker is used only if birds that fly straight away from it get farther
  from the runway. That rules out every flock that lies between the two, and near misses as well. It's
  asked of every reported flock, even one that's out of the speaker's reach.
- **When does a report of a flock lapse?** An old sighting stops prompting plays, but it rules out
  speakers until the officer says that the flock has gone.
- **Does an aircraft movement end by itself?** No. A late aircraft is still coming, so its hold lasts
  until it's released.
- **May the log have gaps?** Yes. If it isn't read in time, lines are lost, so that holds aren't kept
  waiting. It's therefore not a full record of what the officer said.
- **Must a play stop even if the daemon itself is stuck?** Today it may run to its end, in the cases
  that README.md lists, and the hold isn't acknowledged. The alternative is a second process that stops
  the player whenever it doesn't hear from the daemon.
- **Should plays go on if the socket's file is removed?** They do, though no hold can reach the daemon.
  It could instead look for its socket before each play.
- **Does a real speaker fall silent when its player is killed?** That's assumed. If the daemon crashes,
  the player gets no SIGTERM, so one that has to switch a relay off would leave it on.

## Rules that must always hold
1. Nothing starts to play during a hold: an aircraft movement, or a quiet period.
2. A new hold stops what's playing. Once my hold has been acknowledged, the airfield is silent.
3. No speaker is chosen while a flock that I reported lies between it and the runway.
4. Every sound gets its minimum rest, even if the daemon restarts or someone sets the clock.
5. A play that was missed is never made up, so there's no burst of noise after a hold.
6. Nothing that the daemon has acknowledged is lost in a crash or a power cut.

## Other rules
- One sound plays at a time. A turn that comes during a play or a hold, or when no speaker or sound is
  ready, is lost. Turns keep coming during a hold, so one may by chance fall just after it.
- A speaker is ready if it's safe, and a fresh sighting is within its reach. A flock that's right at a
  speaker rules it out. One that's on the centre line may only be driven sideways.
- Reporting a flock again moves it. A result doesn't remove it. Names are compared exactly, with case.
- A sighting that makes the playing speaker unsafe stops the play.
- A daily quiet period stops a play within about 0.1 s of its start. `resume` doesn't lift it.
- A daily quiet period holds whenever the local clock shows a time in it. So the part that the clocks skip
  in spring doesn't happen, and the part that they repeat in autumn happens twice.
- A second `quiet` can lengthen the quiet period, but not shorten it.
- The birds never hear the same sound on the same speaker twice running, unless every other pair that's
  ready has failed in between. Repeating just one of the two is half as likely as it would otherwise be.
  A pair whose player failed is the last resort, until something has been heard.
- Recent results count most. The best sound is at most ten times as likely as the worst, and so is the
  best speaker.
- With three or more results, a sound or speaker is *worn out* if the last three were ignored. It's
  *wearing out* if under half of the last five worked, or if their share is 30 points below that of
  three or more earlier ones.
- A worn-out sound's long rest runs from its last ignored play. It then gets tried again, and one more
  failure rests it again. A worn-out speaker is only less likely, since it may be the only safe one.
- A result can be given or corrected for any of the last 500 plays, unless its player failed or never
  started. It counts for 14 days, or for `worn_rest_seconds` if that's longer, and a worn-out sound keeps
  all its results until its long rest is over.
- A sound rests after every play, even one that was cut short, failed or never started. After a crash,
  the rest of the sound that was playing runs from the restart.
- A reboot can lengthen rests and `quiet` by the time from the last save to the daemon's next start.
  Between plays, the state is saved every minute. Sightings age by the date.
- A player that runs a second past its sound's length is stopped. If it can't be killed, or leaves a
  process that has its output open, the officer is told, and nothing else plays.
- While the state can't be saved, nothing starts. Requests still take effect, but answer with an error.
  A save that takes over 0.5 s stops the play, since no hold can be heard meanwhile.
- The daemon doesn't wait for its log to be read, and carries on if the reader goes away. Up to 1 MB waits
  for a pipe or a socket. Other lines are dropped, and a later line says how many. An unread log delays
  the daemon's exit by some seconds, after the play has been stopped and the state saved.
- The daemon won't start with a damaged state file, an unknown TZ, or a player that can't be found.
- A request may have 64 KiB. There may be 256 clients at once, and one that's silent for 5 s is dropped.
  While all 256 places are taken, a client has only 50 ms to send its request, and 50 ms to take its
  reply. So each 256 stalled clients that are ahead of a hold delay it by about 50 ms. Nothing starts
  while they're all taken.
- Only the first line on a connection is read. Requests on connections that are open at the same time may
  be carried out in either order, so wait for one reply before sending what must follow it.
