// Judges a whole group against an overlay, and makes its changes there if its conditions are met.
import ./counts { BadAdd }
import ./overlays { Overlay, Value }
import ./replies { Reply, reply_to }
import ./requests { Item }

// A group's bad add, which has `earlier` other items before it.
pub data BadItem { earlier: Size, bad: BadAdd }

// Adds a reply for `begin`, one for each item, and one for `commit`.
pub fn answer_group(edit overlay: Overlay, items: [Item], edit replies: List<Reply>) {
  from items

  claim if succeeds { replies.size == (old replies).size + items.size + 2 }

  // It's refused exactly when a condition is unmet, and then adds nothing to what will be saved.
  claim if succeeds {
    (replies.last() == :refused) == not (first_unmet returned none)
  }

  claim if succeeds and replies.last() == :refused { overlay.changes == old overlay.changes }

  // A group with a bad add gets no reply, and adds nothing either.
  claim if fails BadItem(_) {
    overlay.changes == old overlay.changes and replies == old replies
  }

  verdict = first_unmet(edit overlay, items)
  replies.push(:ok)
  if verdict is some(unmet) {
    for at in 0..items.size {
      replies.push(if at == unmet { :unmet } else { :skipped })
    }

    replies.push(:refused)
    return
  }

  for item in items {
    reply = if item is :request(request) {
      reply_to(edit overlay, request) catch BadAdd(_) { panic("first_unmet has tried each add") }
    } else {
      :ok
    }

    replies.push(reply)
  }

  replies.push(:ok)
}

// Each condition or add sees the group's earlier changes, though none is made. Fails if a bad add
// comes before any unmet condition.
fn first_unmet(edit overlay: Overlay, items: [Item]) -> Size? {
  claim overlay.changes == old overlay.changes

  var changed = Map<[u8], Value?>()
  for at, item in items {
    match item {
      :request(:put(key, value)) => changed[key] = :given(value)
      :request(:add(key, amount)) => {
        stored = value_after(edit overlay, changed, key)
        sum = counts.sum(stored, amount, overlay.settings().value_size) catch bad {
          fail BadItem { earlier: at, bad }
        }

        changed[key] = :sum(sum)
      }
      :request(:delete(key)) => changed[key] = none
      :request(:get(_)) => {}
      :condition(key, wanted) => if value_after(edit overlay, changed, key) != wanted { return at }
    }
  }

  none
}

fn value_after(edit overlay: Overlay, changed: Map<[u8], Value?>, key: [u8]) -> List<u8>? {
  if changed.get(key) is some(latest) { return latest.map(value => copy value.bytes()) }
  overlay.get(key)
}
