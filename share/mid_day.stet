// No pair moves from one version to another in the middle of a day, so a change that would move one
// has to wait. The forms and the server's refusal both say so in these words.
import time { Date }
import ./acts { tomorrow }
import ./legible { set_apart }
import ./versions { Version }

pub data Delay { reason: Text, until: Date }

// Returns none if the change from `before` to `after` moves no pair today.
pub fn delay(before: [Version], after: [Version], today: Date, name_of: fn(Str) -> Text) -> Delay? {
  moves = versions.moves_on(before, after, today)
  move = try moves.first()
  pair = pair_name(move.first, move.second, name_of)
  rest: Text = if moves.size == 1 {
    ""
  } else {
    ", and {(moves.size - 1).with_noun("more pair", "more pairs")} between versions,"
  }

  Delay {
    reason: "Starting today would move {pair} from term {move.from} to term {move.to}{rest} in the middle of the day.",
    until: tomorrow(today),
  }
}

pub fn pair_name(first: Str, second: Str, name_of: fn(Str) -> Text) -> Text {
  "{set_apart(name_of(first))} and {set_apart(name_of(second))}"
}
