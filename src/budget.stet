// How much effort the searches may spend, and how it's shared out. A unit is about the work of
// looking at one task. It's counted and not timed, so a search gives up at the same point on every
// machine.

// The effort for one choice or one repair, which takes up to about half a second. An instructor's
// change makes three repairs, and other changes have to wait for them.
pub const max_effort = 15_000_000

// Gives `search` a share to spend, and takes from `effort` just what it does spend. That can be a
// little more than its share, since a search only stops between steps.
pub fn lend<T>(edit effort: Int, share: Int, search: fn(edit Int) -> T) -> T {
  var unspent = share
  answer = search(edit unspent)
  effort -= share - unspent
  answer
}
