// Serves a publisher that has signed in: it publishes each message, and says who was covered.
import shared_state
import tasks
import server/listener
import ./protocol { max_line_size }
import ./replies
import ./reserve { Kind }
import ./state { Shared, TooLongForSlot }
import ./turns { in_turn }

pub fn serve(edit connection: listener.Connection, name: Str) {
  connection.send(replies.welcome(name))
  loop {
    connection.flush()  // Or a batch's replies would wait for its later messages.
    connection.mark_idle()
    line = connection.read_line(max_line_size)
    request = protocol.parse_publisher_line(line) catch bad_line {
      return connection.send("bye {bad_line.name}\n")
    }

    connection.send(match request {
      :ping => replies.pong()
      :publish(kind, topic, payload) => in_turn(() => publish(kind, topic, payload))
    })
  }
}

fn publish(kind: Kind, topic: Str, payload: Str) -> Text {
  turns.catch_up_with_sockets()  // Or a gateway that has closed could be chosen.
  receipt = shared_state.change(
    Shared,
    (state, tx) => state.publish(edit tx, kind, topic, payload),
  ) catch TooLongForSlot(_) {
    return "refused too_long_for_slot\n"
  }

  // The turn lasts until the orders are out.
  while shared_state.read(Shared, state => state.is_dispatching()) and tasks.sleep(1ms) is :woke {}
  replies.published(receipt)
}
