// What a request is told when it's done against an overlay, whether or not it's in a group.
import io
import ./counts { BadAdd }
import ./overlays { Overlay }
import ./requests { Request }

const print_size = 1 << 20

// A value is only escaped as it's printed, since that can make it three times as long.
pub type Reply = ok | value(List<u8>) | missing | skipped | unmet | refused

pub fn reply_to(edit overlay: Overlay, request: Request) -> Reply {
  from request

  claim if succeeds and request is :add(key, amount) {
    any Overlay.add(_, added_to, added) returned sum {
      added_to == key and added == amount and result is :value(value) and value == sum.bytes
    }
  }

  claim if fails BadAdd(_) { overlay.changes == old overlay.changes }

  match request {
    :put(key, value) => {
      overlay.put(key, value)
      :ok
    }
    :add(key, amount) => :value(overlay.add(key, amount).into_bytes())
    :get(key) => :value(overlay.get(key) else return :missing)
    :delete(key) => if overlay.delete(key) { :ok } else { :missing }
  }
}

pub fn Reply.line(self) -> Text {
  match self {
    :ok => "ok\n"
    :value(value) => "value {requests.escape(value)}\n"
    :missing => "missing\n"
    :skipped => "skipped\n"
    :unmet => "unmet\n"
    :refused => "refused\n"
  }
}

pub fn print_replies(replies: [Reply]) {
  var lines = ""
  for done, reply in replies {
    lines.add(reply.line())
    if lines.size >= print_size or done + 1 == replies.size {
      io.write_stdout(lines)
      lines.clear()
    }
  }
}
