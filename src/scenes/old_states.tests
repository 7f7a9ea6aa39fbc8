// States that earlier programs saved.
import server/scenarios
import ./sites { Site, bang, mixed, speaker_n }
import ./common {
  exchange, is_silent_for, report_rows, rows_of, save_just_now, sounds_chosen, start_daemon,
  stop_daemon, tell, with_daemon,
}

with scenarios

// The program saved this before there were species, 0.228 s after bang's third play began.
const state_without_species = """
  \{"clock":\{"steady":4724,"uptime":308548},"known":\{
  "holds":\{"movements":["BA1"],"quiet_until":0},
  "flocks":\{"a":\{"at":\{"x":550,"y":250},"seen":"2027-01-08T12:28:28.155194Z"}},
  "history":\{"plays":[
  \{"number":1,"speaker":"n","sound":"bang","began":1199,"date":"2027-01-08T12:28:29.330779Z",
  "ending":"finished","effect":"ignored"},
  \{"number":2,"speaker":"m","sound":"bang","began":2648,"date":"2027-01-08T12:28:30.779179Z",
  "ending":"finished","effect":"ignored"},
  \{"number":3,"speaker":"n","sound":"bang","began":4496,"date":"2027-01-08T12:28:32.627355Z",
  "ending":"finished","effect":"ignored"}
  ],"count":3},"last_heard":\{"bang":4702}}}
  """

test "a state from before there were species opens, and its birds are unknown" {
  with_daemon(mixed, first => {
    stop_daemon(first)
    save_just_now(state_without_species)
    process = start_daemon()
    status = tell("status")
    expect status.contains("aircraft BA1") and status.contains("a  at 550 250  unknown")
    expect status.contains("ready, worn out for unknown for 6h0m0s more\n")
    expect status.contains("  bang on m  finished  ignored\n")
    expect report_rows()[1] == "bang unknown worn out 0 of 3 -"
    expect exchange(`{"sighting":["c",{"x":550,"y":250}]}`)
      == :ok("speakers ready: n, m\nno sound is ready for unknown\n")

    for command in ["sighting c 550 250 gull", "clear BA1"] { _ = tell(command) }
    expect sounds_chosen(process, 30s, "c (gull)") == "bang, gull-distress"
    _ = tell("result 3 worked")
    expect report_rows()[1] == "bang unknown wearing out 1 of 3 -"
  })
}

// The program saved this before a sound could be renewed, 0.22 s after bang's third play began.
const state_without_renewals = """
  \{"clock":\{"steady":4467,"uptime":201628},"known":\{"holds":\{"movements":[],"quiet_until":0},
  "flocks":\{"a":\{"at":\{"x":550,"y":250},"seen":"2027-01-08T13:32:20.884776Z","species":"gull"}},
  "history":\{"plays":[
  \{"number":1,"speaker":"n","sound":"bang","target":\{"flock":"a","species":"gull"},"began":1907,
  "date":"2027-01-08T13:32:22.742703Z","ending":"finished","effect":"ignored"},
  \{"number":2,"speaker":"n","sound":"bang","target":\{"flock":"a","species":"gull"},"began":3169,
  "date":"2027-01-08T13:32:24.004390Z","ending":"finished","effect":"ignored"},
  \{"number":3,"speaker":"n","sound":"bang","target":\{"flock":"a","species":"gull"},"began":4247,
  "date":"2027-01-08T13:32:25.083129Z","ending":"finished","effect":"ignored"}
  ],"count":3},"last_heard":\{"bang":4451}}}
  """

test "a sound that's worn out in a state from before renewals stays so until it's renewed" {
  with_daemon(Site { speakers: [speaker_n], sounds: [bang] }, first => {
    stop_daemon(first)
    save_just_now(state_without_renewals)
    _ = start_daemon()
    expect tell("sighting a 550 250").ends_with("no sound is ready for gull\n")
    expect is_silent_for(30s) and rows_of("bang") == ["bang gull worn out 0 of 3 -"]
    _ = tell("renew bang")
    expect not is_silent_for(2.5s) and rows_of("bang") == ["bang - too few results - -"]
  })
}
