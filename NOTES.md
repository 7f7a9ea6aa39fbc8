# Notes

## Open questions
None.

## Rules that must always hold
1. Nothing starts to play during a hold: an aircraft movement, or a quiet period.
2. A new hold stops what's playing. Once my hold has been acknowledged, the airfield is silent, even
   just after a crash. The daemon can't see a relay, so one that a killed player left on is only warned of.
3. No speaker is chosen while a flock that I reported lies between it and the runway.
4. Every sound gets its minimum rest, whichever birds it was played for, and even if it's renewed, the
   daemon restarts or someone sets the clock.
5. A play that was missed is never made up, so there's no burst of noise after a hold.
6. Nothing that the daemon has acknowledged is lost in a crash or a power cut.
7. If my hold can't reach the daemon, the speakers fall silent by themselves, and nothing starts until
   it can. A hold that's only queued behind other clients waits its turn, as below.
8. A sound is only chosen for a flock whose species it suits.
9. A result only counts for or against a sound with the species that it was played for.
10. Once a sound is renewed, no result of an earlier play counts for or against it.
11. A renewal changes no speaker's results, and nothing about any other sound.
12. A stop gives the player, and all that it started, 0.3 s to switch off.
13. A hold that had to kill a player never gets `ok`.
14. A daemon that its socket's path no longer leads to falls silent by itself.

## Other rules
- Nothing plays when no flock is reported. But `gone` lets a play run on, even for the last flock.
- A speaker is safe only if birds that fly straight away from it get farther from the runway. That's
  asked of every reported flock, even one that's out of the speaker's reach, or that no sound suits.
- An old sighting stops prompting plays, but it rules out speakers until the flock is reported gone.
- An aircraft's hold never ends by itself.
- One sound plays at a time. A turn that comes during a play or a hold, or when no flock has a pair
  ready, is lost. Turns keep coming during a hold, so one may by chance fall just after it.
- A speaker is ready if it's safe, and a fresh sighting is within its reach. A flock that's right at a
  speaker rules it out. One that's on the centre line may only be driven sideways.
- Each play is for one flock. A pair of speaker and sound is ready for it if its sighting is fresh and in
  that speaker's reach, the speaker is safe, and the sound suits its species, has had its minimum rest and
  isn't in a long rest for that species.
- The turn goes to the flock nearest the centre line that has a pair ready, and in a tie to the first by
  name, in byte order. Beyond an end of the line, the distance is to that end. But the rules on repeats and
  failed pairs come first, across all flocks.
- Reporting a flock again moves it. A result doesn't remove it. Names are compared exactly, with case.
- A sighting without a species keeps the flock's own, and a new flock's is `unknown`, which is a species
  like any other. Correcting a species doesn't stop a play.
- A sighting's reply lists the sounds that suit its species and are neither playing nor resting for it,
  even in a hold or with no speaker ready. A play that the sighting itself stops still counts as playing.
- A lost turn is logged as "no sound suits" if none suits any flock that has a speaker ready.
- A sighting that makes the playing speaker unsafe stops the play.
- A daily quiet period stops a play within about 0.1 s of its start. `resume` doesn't lift it.
- A daily quiet period holds whenever the local clock shows a time in it. So the part that the clocks skip
  in spring doesn't happen, and the part that they repeat in autumn happens twice.
- A second `quiet` can lengthen the quiet period, but not shorten it.
- The birds never hear the same sound on the same speaker twice running, unless every other pair that's
  ready has failed in between. Repeating just one of the two is half as likely as it would otherwise be.
  A pair whose player failed is the last resort, until something has been heard.
- A sound's favor, verdict and long rest are worked out separately for each species. A result, or its
  correction, counts for the species that the play was chosen for, even if the flock has since gone or been
  corrected. A speaker's results count for all birds together.
- Recent results count most. The best sound is at most ten times as likely as the worst, and so is the
  best speaker.
- With three or more results, a sound or speaker is *worn out* if the last three were ignored. It's
  *wearing out* if under half of the last five worked, or if their share is 30 points below that of
  three or more earlier ones.
- A worn-out sound's long rest runs from its last ignored play. It then gets tried again, and one more
  failure rests it again. A worn-out speaker is only less likely, since it may be the only safe one.
- A play is on record for 14 days, or for `worn_rest_seconds` if that's longer, and its result counts for as
  long. A worn-out sound keeps all its plays for that species until that long rest is over. A play with no
  result is also forgotten once it isn't one of the last 500.
- A result can be given or corrected for any play on record, unless its player failed or never started.
- `renew` leaves a sound with no results for any species, so it has a new sound's favor and no long rest.
  It's accepted any number of times, for any sound in the airfield, even with nothing to forget.
- `renew` doesn't end a minimum rest. A sound that's renewed during a play, or within `rest_seconds` of one,
  shows as resting until that time is up.
- The plays that were chosen before a renewal belong to the old recording, even one that has yet to start
  or end, which runs on. They stay in `status`, and count in the rules on repeats and failed pairs. Their
  results can still be given or corrected, but count only for their speakers, and for as long as they would
  have: if the old recording was worn out, that's at least until its long rest would have ended.
- A sound rests after every play, even one that was cut short, failed or never started. After a crash,
  the rest of the sound that was playing runs from the restart, or from its end if that's later.
- Time with the machine off doesn't count towards a rest, a `quiet` or the age of a play or its result. A
  reboot can lengthen each by the time from the last save to the daemon's next start. Between plays, the
  state is saved every minute. Sightings age by the date.
- A play that runs a second past its sound's length is stopped, and shows as "finished", unless its player
  had already failed.
- A play lasts until its last process has ended, even across a restart. If one can't be stopped, that's
  logged once, nothing else plays, and a hold takes effect but exits with 1.
- If the watchdog is killed, nothing can tell whether the play then ended in time, so the log warns that the
  speaker may still be on.
- Only a hold or a sighting that itself stops a play answers for a kill. So a hold that was waiting while a slow
  disk or a stuck daemon ended the play is answered as usual, as are all but the first of several holds.
- Once the socket's path, as it was given or in full as it was at startup, doesn't lead to this daemon, nothing
  starts, and a play stops within 1 s. Within 5 s the daemon logs why, saves and exits with 1, and leaves the
  path alone. It doesn't save if the state's path now leads to another folder. The same goes for a socket that
  its user may no longer write to.
- A play stops within 2 s of the daemon's getting stuck, and shows as "stopped early". It counts as playing
  until the daemon goes on, so its rest runs from then, and a turn that came meanwhile is lost.
- A new daemon doesn't wait before it acknowledges a hold, even if it has taken over another's socket.
- In a state that was saved before there were species, the flocks, plays and long rests belong to
  `unknown`, and `status` shows those plays with no flock or species.
- While the state can't be saved, nothing starts. Requests still take effect, but answer with an error.
  A save that takes over 0.5 s stops the play, since no hold can be heard meanwhile.
- The daemon doesn't wait for its log to be read, and carries on if the reader goes away. Up to 1 MB waits
  for a pipe or a socket. Other lines are dropped, and a later line says how many, so it isn't a full record.
  An unread log delays the daemon's exit by some seconds, after the play has been stopped and the state
  saved.
- The daemon won't start with a damaged state file, an unknown TZ, or a player that can't be found. Nor
  will it while a play is still sounding that the state has no record of.
- A request may have 64 KiB. There may be 256 clients at once, and one that's silent for 5 s is dropped.
  While all 256 places are taken, a client has only 50 ms to send its request, and 50 ms to take its
  reply. So each 256 stalled clients that are ahead of a hold delay it by about 50 ms. Nothing starts
  while they're all taken.
- Two things delay a hold while the sound plays on: a crowd of `report` requests ahead of it on
  a very large airfield, and a crowd of silent clients if the daemon is allowed under about 300 open files.
- Only the first line on a connection is read. Requests on connections that are open at the same time may
  be carried out in either order, so wait for one reply before sending what must follow it.
