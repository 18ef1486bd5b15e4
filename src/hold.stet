// Every way that a request for a turn is given up. Whoever is handed a saved request takes a Hold
// on it, which ends in one of three ways:
// - `finish`, if its piece was stored, since that change ended the turn too
// - `withdraw`, if the connection can't wait for the disk
// - being dropped, even in a panic, which saves that the request has ended
import ./standing { Request }
import ./state
import ./unsettled

pub unique type Hold { request: Request } cleanup release(request)

pub fn Hold.new(request: Request) -> Hold { Hold { request } }

pub fn Hold.finish(take self) { @cancel_cleanup() }

pub fn Hold.withdraw(take self) {
  unsettled.withdraw(@request)
  @cancel_cleanup()
}

// If the store is failing, the next change that it saves will end the request.
fn release(request: Request) {
  state.change(state => state.turns.release(request)) catch e {
    Log.line("can't end {request.team}'s turn yet: {e}")
    unsettled.withdraw(request)
  }
}
