// The state of one connection's stream, and its rules. Nothing here waits.
import ./protocol { Rejected, Reply, Request }

pub type Stream { record_count: Int = 0 }

pub fn Stream.new() -> Stream { Stream {} }

pub fn Stream.answer(edit self, request: Request) -> Reply {
  match request.verb {
    :record => @merge()
    :end => :closed(protocol.Closed { reason: :end })
  }
}

fn Stream.merge(edit self) -> Reply {
  @record_count += 1
  :rejected(Rejected {
    record: @record_count,
    reason: :no_template,
    message: "no template is in use",
  })
}
