// What the officer reads: how things stand now, and which deterrents are wearing out.
import time
import unicode
import zone { Zone }
import ./airfield { Airfield, Sound }
import ./flocks
import ./history { Play }
import ./holds { Hold }
import ./names { Name }
import ./scoring { Scorecard }
import ./state { State }
import ./steady { Now }
import ./wear { Effect }

const plays_shown = 10

pub fn status(known: State, field: Airfield, local: Zone, now: Now) -> Text {
  sightings = known.flocks.map((name, flock) => {
    age = "seen {rounded(now.wall - flock.seen)} ago"
    remark = if flock.is_fresh(field, now.wall) { "" } else { ", too long to play for" }
    row([name, "at {flock.at.x} {flock.at.y}", flock.species, age + remark])
  })

  speakers = field.speakers.map(speaker => {
    row([
      speaker.name,
      match flocks.speaker_state(known.flocks, field, speaker, now.wall) {
        :ready => "ready"
        :unsafe_for(name) => "wouldn't drive {name} away from the runway"
        :no_flock_in_reach => "no fresh sighting in reach"
      },
    ])
  })

  scores = Scorecard.of(known.history)
  sounds = field.sounds.map(sound => {
    parts = [sound_summary(known, sound, now)] + long_rests(scores, field, sound, now)
    row([sound.name, parts.join(", ")])
  })

  section("Holds", known.holds.in_force(field.quiet, now).map(hold => row([describe(hold)])))
    + section("Flocks", sightings)
    + section("Speakers", speakers)
    + section("Sounds", sounds)
    + section(
      "Latest plays",
      known.history.plays.last_items(plays_shown).map(play => play_row(play, local)),
    )
}

pub fn describe(hold: Hold) -> Text {
  match hold {
    :movement(callsign) => "aircraft {callsign}"
    :quiet(left) => "quiet for {rounded(left)} more"
    :daily(period) => "daily quiet until {period.to}"
  }
}

fn sound_summary(known: State, sound: Sound, now: Now) -> Text {
  if known.playing?.sound == sound.name { return "playing" }
  left = known.rest_left(sound, now.steady) else return "ready"
  "resting for {rounded(left)} more"
}

fn long_rests(scores: Scorecard, field: Airfield, sound: Sound, now: Now) -> List<Text> {
  scores.species_of(sound.name).filter_map(species => {
    left = try state.long_rest_left(scores, field, sound, species, now.steady)
    "worn out for {species} for {rounded(left)} more"
  })
}

fn play_row(play: Play, local: Zone) -> List<Text> {
  birds = if play.target is some(target) { " for {target.flock} ({target.species})" } else { "" }
  row([
    "{play.number}",
    local.format("%b %d %H:%M:%S", play.date),
    "{play.sound} on {play.speaker}{birds}",
    play.ending?.label else "playing",
    play.effect?.name else "",
  ])
}

// The first cells of a row of the report, and the results that it sums up.
type Entry = (List<Text>, List<Effect>)

// The worst come first.
pub fn wear_report(known: State, field: Airfield) -> Text {
  scores = Scorecard.of(known.history)
  sounds = field.sounds.flat_map(sound => sound_entries(scores, sound.name))
  speakers = field.speakers.map(
    speaker => (row([speaker.name]), scoring.of_speaker(known.history, speaker.name))
  )
  wear_table(["Sound", "Species"], sounds) + "\n" + wear_table(["Speaker"], speakers)
}

fn sound_entries(scores: Scorecard, sound: Name) -> List<Entry> {
  tried = scores.species_of(sound)
  if tried.is_empty() { return [(row([sound, "-"]), [])] }
  tried.map(species => (row([sound, species]), scores.effects(sound, species)))
}

fn wear_table(titles: [Str], results: [Entry]) -> Text {
  var rows: List<List<Text>> = [row(titles) + row(["Verdict", "Worked lately", "Worked before"])]
  for (names, effects) in results.sorted_by(
    ((_, each)) => (Int(wear.verdict(each)), wear.weight(each))
  ) {
    (earlier, recent) = wear.split(effects)
    rows.push(names + row([wear.verdict(effects).label, score(recent), score(earlier)]))
  }

  unicode.format_table(rows, [])
}

fn score(effects: [Effect]) -> Text {
  if effects.is_empty() { "-" } else { "{wear.successes(effects)} of {effects.size}" }
}

fn row(cells: [Str]) -> List<Text> { cells.map(cell => copy cell) }

fn section(title: Str, rows: [List<Text>]) -> Text {
  if rows.is_empty() { return "{title}: none\n" }
  "{title}:\n"
    + unicode.format_table(rows, []).lines().map(line => "  {line.trim_end()}\n").join("")
}

fn rounded(length: Duration) -> Text { time.format_duration(length.round_up(1s)) }
