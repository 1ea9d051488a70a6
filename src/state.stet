// The state that all connections share. A change runs on a draft, so if it fails or panics, the
// state stays as it was and the other connections carry on.
import shared_state { SharedState, Table, Tx, Visitor }
import tasks

const link_changed = tasks.Notify.new()

pub shared port Shared = SharedState<State>

// One connection of a gateway. Only the gateway's latest one speaks for it.
pub data Session { name: Text, number: Int }

// Wakes a gateway's task when there's something for it to do.
pub fn Session.news(self) -> tasks.Notify { link_changed.derive_from_text(@name) }

// The way to a gateway, which outlasts its connections.
data Link { latest_session: Int = 0 }

pub type State {
  started_at: Moment,
  started_at_monotonic: MonotonicTime,
  links: Table<Text, Link> = Table(),
}

fn State.visit_tables(edit self, edit visitor: Visitor) { @links.visit(edit visitor) }

pub fn new() -> SharedState<State> {
  state = State { started_at: Clock.now(), started_at_monotonic: Clock.monotonic() }
  shared_state.new(state, State.visit_tables)
}

// The broker's clock. It doesn't follow a change of the machine's date, which would give out old
// slots again or hand airtime back early.
pub fn State.now(self) -> Moment { @started_at + (Clock.monotonic() - @started_at_monotonic) }

// Replaces any session that the gateway already has, which may be a dead connection.
pub fn State.sign_in(edit self, edit tx: Tx, name: Str) -> Session {
  edit link = @links.get_or_insert(name, Link {})
  link.latest_session += 1
  session = Session { name, number: link.latest_session }
  tx.wake_all(session.news())
  session
}

pub fn State.is_replaced(self, session: Session) -> Bool {
  @links.at(session.name).latest_session != session.number
}
