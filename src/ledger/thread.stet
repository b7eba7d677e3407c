// The state of the messages about one subject.
part of ledger

// If it's void, an open recall notice has to be canceled, and no other is due.
pub type Thread {
  heard: List<News> = [],
  settled_count: Int = 0,
  open: News? = none,
  is_void: Bool = false,
}
  // Nobody hears the same news twice running, or of a release before a recall.
  claim every i in 1..@heard.size { @heard[i] != @heard[i - 1] }
  claim @heard.first() != :released
  claim @open != (@heard.last() else :released)

  // A recall notice that has landed stands.
  claim not @is_void or @heard.last() != :recalled

pub Thread is Json { omits_defaults = true }

spec fn Thread.follows(self, earlier: Thread) -> Bool {
  earlier.heard.is_prefix_of(@heard)
    and @settled_count >= earlier.settled_count
    and (earlier.open is none or @open == earlier.open or @settled_count > earlier.settled_count)
}

fn Thread.last_heard(self) -> News { @heard.last() else :released }

fn Thread.is_told(self) -> Bool { @last_heard() == :recalled and @open != :released }

// A thread that isn't live is no work, and earns no row in `customers`.
fn Thread.is_live(self) -> Bool { not @is_void or @open is not none }

// Whether a change of buyer would leave it void. That's so if its recall notice is open, if no
// notice has ever landed (even one that was canceled long ago), or if it's void already.
fn Thread.is_voidable(self) -> Bool { @open == :recalled or @heard.is_empty() or @is_void }

fn Thread.open_message(self, subject: Subject) -> Message? {
  Message { subject, number: @settled_count, news: try @open }
}

fn Thread.settle(edit self, news: News, outcome: Outcome) {
  require @open == news

  // What has been heard is just what was delivered, and a message's number is never used again.
  claim @heard == if outcome == :delivered { old @heard + [news] } else { old @heard }
  claim @open is none and @settled_count > old @settled_count
  claim @is_void == (old @is_void and outcome == :canceled)

  if outcome == :delivered {
    @heard.push(news)
    @is_void = false
  }

  @settled_count += 1
  @open = none
}
