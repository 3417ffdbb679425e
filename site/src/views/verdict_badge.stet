import ../rules/deadlines { Verdict }

pub view VerdictBadge(verdict: Verdict) {
  match verdict {
    :met => <span class="badge success">"Met"</span>
    :missed => <span class="badge danger">"Missed"</span>
    :unknown => <span class="badge">"Unknown"</span>
  }
}
