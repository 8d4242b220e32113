// Where a quote stands, in the few words that a badge has room for.
import fields { Fields }
import ./limits { Verdict }

// `sent` is about the latest revision, so revising a quote makes it a draft again.
pub type Stage = draft | sent | won | lost

pub table Status | label: Str                    | tone: Literal {
  ready          | "Ready to send"               | "success"
  needs_limits   | "Needs limits"                | "warning"
  over_ceiling   | "Over the ceiling"            | "danger"
  under_minimum  | "Under the minimum"           | "danger"
  past_both      | "Over ceiling, under minimum" | "danger"
  sent           | "Sent"                        | "primary"
  expired        | "Expired"                     | "warning"
  won            | "Won"                         | "success"
  lost           | "Lost"                        | "muted"
}

pub Status is Fields

// `is_overdue` says that the revision was sent, and that its day has passed.
pub fn status_of(stage: Stage, verdict: Verdict, is_overdue: Bool = false) -> Status {
  if stage is :sent and is_overdue { :expired } else { status_in_time(stage, verdict) }
}

table status_in_time(stage: Stage, verdict: Verdict) -> Status {
  :sent  | _              => :sent
  :won   | _              => :won
  :lost  | _              => :lost
  :draft | :ready         => :ready
  :draft | :needs_limits  => :needs_limits
  :draft | :over_ceiling  => :over_ceiling
  :draft | :under_minimum => :under_minimum
  :draft | :past_both     => :past_both
}

// A draft's badge is its verdict, and any other quote's is its stage. Only a sent one expires.
claim every stage: Stage {
  every verdict: Verdict {
    status_of(stage, verdict).name == if stage is :draft { verdict.name } else { stage.name }
      and status_of(stage, verdict, is_overdue: true)
        == if stage is :sent { Status.expired } else { status_of(stage, verdict) }
  }
}
