// Writes each notice as a line for the laptop.
import ./notices { Ignored, Notice, Score, Signaled }
import ./runs { Run, RunId }
import ./scoring { Tally }
import ./standings { Standing }

pub fn line(notice: Notice) -> Text {
  match notice {
    :ignored(ignored) => ignored_line(ignored)
    :signaled(signaled) if signaled.run is none => signal_line("STRAY", signaled)
    :signaled(signaled) => signal_line("SIGNAL", signaled)
    :voided(run) => "VOID {id_fields(run.id)} {tally_fields(run.tally)}"
    :result(score) => "RESULT {score_fields(score)}"
    :need_hand_time(run) => request_line(run)
    :taken_off(signaled) => signal_line("TAKEN", signaled)
    :corrected(score) => "CORRECTED {score_fields(score)}"
    :standing(standing) => standing_line(standing)
  }
}

fn id_fields(id: RunId) -> Text { "run={id.number} dog={id.dog}" }

fn tally_fields(tally: Tally) -> Text { "faults={tally.faults} refusals={tally.refusals}" }

fn pulse_fields(run: Run) -> Text {
  var text = ""
  if run.start is some(start) { text.add(" start={start.at}") }
  if run.finish is some(finish) { text.add(" finish={finish.at}") }
  text
}

fn request_line(run: Run) -> Text {
  text = "NEED_HAND_TIME {id_fields(run.id)} missed="
  if run.is_unsure() { text + "unsure" + pulse_fields(run) } else { text + missed_beams(run) }
}

fn missed_beams(run: Run) -> Str {
  if run.start is not none { "finish" } else if run.finish is not none { "start" } else { "both" }
}

fn ignored_line(ignored: Ignored) -> Text {
  pulse = ignored.pulse
  var text = "IGNORED"
  if ignored.run is some(id) { text.add(" {id_fields(id)}") }
  text + " gate={pulse.gate.name} at={pulse.at} length={pulse.length} reason={ignored.reason.name}"
}

fn signal_line(keyword: Str, signaled: Signaled) -> Text {
  fields = "kind={signaled.signal.name} at={signaled.at}"
  if signaled.run is some(id) { "{keyword} {id_fields(id)} {fields}" } else { "{keyword} {fields}" }
}

fn score_fields(score: Score) -> Text {
  var text = "{id_fields(score.run.id)} status="
  match score.verdict {
    :scored(_) => text.add("scored")
    :eliminated(cause) => text.add("eliminated cause={cause.name}")
    :untimed => text.add("untimed")
  }

  if score.time is some(time) { text.add(" time={time} timing={score.timing.name}") }

  text.add(" {tally_fields(score.run.tally)}")
  if score.verdict is :scored(penalties) {
    text.add(" course_penalty={penalties.course} time_penalty={penalties.time}")
    text.add(" penalty={penalties.total}")
  }

  text + pulse_fields(score.run)
}

fn standing_line(standing: Standing) -> Text {
  var text = "STANDING"
  if standing.place is some(place) { text.add(" place={place}") }
  text.add(" {id_fields(standing.entry.id)} status=")
  text + match standing.entry.status {
    :scored(mark) => "scored time={mark.time} penalty={mark.penalty}"
    :eliminated => "eliminated"
    :untimed => "untimed"
    :pending => "pending"
  }
}
