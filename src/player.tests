// Helpers for the tests that type lines into the game, and read its replies.
import ./season { Season }
import ./session

pub fn say(edit game: Season, line: Str) -> Text { session.respond(edit game, line).text }

pub fn after(seed: Int, lines: [Str]) -> Season {
  var game = Season(seed)
  for line in lines { _ = say(edit game, line) }
  game
}
