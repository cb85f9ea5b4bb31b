// Which connection holds each saved thesis, and whose turn it is to use its file. This is all that
// connections share.
import tasks
import server/listener

pub shared port Holds = Register { take_over, is_current, release, begin_turn, end_turn }

pub type Register { holders: Map<Text, Int> = Map(), holds_given: Int = 0, busy: Set<Text> = Set() }

pub fn Register.new() -> Register { Register {} }

// A connection's hold on a thesis, which is current until another connection takes one.
pub unique type Hold { code: Text, number: Int } cleanup Holds.release(code, number)

pub fn Hold.new(code: Str) -> Hold { Holds.take_over(code) }

pub fn Hold.is_current(self) -> Bool { Holds.is_current(@code, @number) }

fn Register.take_over(edit self, code: Str) -> Hold {
  @holds_given += 1
  @holders[code] = @holds_given
  Hold { code, number: @holds_given }
}

fn Register.is_current(self, code: Str, number: Int) -> Bool { @holders.get(code) == number }

fn Register.release(edit self, code: Str, number: Int) {
  if @is_current(code, number) { _ = @holders.swap_remove(code) }
}

// Until it's dropped, no other connection can have a turn at that thesis.
pub unique type Turn { code: Text } cleanup Holds.end_turn(code)

const turn_ended = tasks.Notify.new()

pub fn wait_for_turn(code: Str) -> Turn {
  :ok(turn) =
    turn_ended.wait_for_item(() => Holds.begin_turn(code)) else fail listener.EndReason.aborted
  turn
}

fn Register.begin_turn(edit self, code: Str) -> Turn? {
  if @busy.add(code) { Turn { code } } else { none }
}

fn Register.end_turn(edit self, code: Str) {
  @busy.swap_remove(code)
  turn_ended.wake_all()
}
