// The totals that are printed after a run.
import ./simulation { Recording, Traffic }

pub type Summary {
  committed: Int = 0,
  aborted: Int = 0,
  blocked: Int = 0,
  viewed: Int = 0,
  unfinished: Int = 0,
  dropped: Int = 0,
  traffic: Traffic = Traffic {},
}

pub fn Summary.new() -> Summary { Summary {} }

pub fn Summary.add(edit self, recording: Recording) {
  for job in recording.jobs {
    match job.report.ending {
      :decided(_, :committed) => @committed += 1
      :decided(_, :aborted(_)) => @aborted += 1
      :blocked(_) => @blocked += 1
      :viewed => @viewed += 1
      :dropped => @dropped += 1
    }
  }

  @unfinished += recording.unfinished_jobs()
  @traffic.add(recording.traffic)
}

pub fn Summary.text(self) -> Text {
  dropped = if @dropped > 0 { ", {@dropped} dropped" } else { "" }
  "jobs: {@committed} committed, {@aborted} aborted, {@blocked} not submitted, {@viewed} viewed, "
    + "{@unfinished} unfinished{dropped}\n"
    + "messages: {@traffic.sent} sent, {@traffic.lost} lost, {@traffic.repeated} repeated\n"
    + "crashes: {@traffic.crashes}\n"
}
