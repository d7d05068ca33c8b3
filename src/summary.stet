// The account as it's written for people and other programs.
import json { Json }
import ./account { Cause, Period }
import ./observatory { Observatory, Settings }
import ./roster { Roster }
import ./timeline { Micros, Span, StringNumber }

// The totals from the start of the run to `until`. `finished` is false while the run goes on, and
// stays so if it's killed.
pub data Summary {
  began: Moment,
  until: Micros,
  finished: Bool,
  events: Int,
  incomplete_events: Int,
  lost: Micros,
  blind: Micros,
  lost_by_cause: Map<Text, Micros>,
  lost_by_string: List<Micros>,
  // It's empty in an account from before strings were restarted.
  restarts_by_string: List<Int> = [],
  settings: Settings,
}

pub Summary is Json { is_saved = true }

pub fn Summary.of(observatory: Observatory, roster: Roster, began: Moment) -> Summary {
  claim result.lost == observatory.account.totals.lost
    and result.until == observatory.account.settled_until
  claim result.finished == observatory.is_done()

  totals = observatory.account.totals
  settings = observatory.settings
  Summary {
    began,
    until: observatory.account.settled_until,
    finished: observatory.is_done(),
    events: observatory.event_count,
    incomplete_events: observatory.incomplete_count,
    lost: totals.lost,
    blind: totals.blind,
    lost_by_cause: Map.of(Cause.all, cause => ("{cause.name}", totals.by_cause.get(cause) else 0)),
    lost_by_string: List.filled_by(settings.strings, string => totals.by_string.get(string) else 0),
    restarts_by_string: roster.restarts(),
    settings,
  }
}

pub fn Summary.headline(self) -> Text {
  "{@events.with_noun("event", "events")} ({@incomplete_events.with_commas()} incomplete) "
    + "in {1us * @until}; lost {1us * @lost}, blind for {1us * @blind}"
}

pub data LostLine { span: Span, strings: List<StringNumber>, causes: List<Cause> }

pub LostLine is Json { is_saved = true }

pub fn LostLine.of(period: Period) -> LostLine {
  LostLine {
    span: period.span,
    strings: period.strings.keys().sorted(),
    causes: Cause.all.filter(cause => period.causes.has(cause)),
  }
}
