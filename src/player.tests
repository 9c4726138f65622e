// Helpers for the tests that type lines into the game, and read its replies.
import ./season { Season }
import ./session

pub fn say(edit game: Season, line: Str) -> Text { session.respond(edit game, line).text }

pub fn after(seed: Int, lines: [Str]) -> Season {
  var game = Season(seed)
  for line in lines { _ = say(edit game, line) }
  game
}

pub fn first_line(edit game: Season, line: Str) -> Text { say(edit game, line).lines()[0] }

// The hours that have a row in the reply to this line.
pub fn hours_shown(edit game: Season, line: Str) -> List<Int> {
  say(edit game, line).lines().filter_map(row => row.first_bytes(2).to_int())
}

// With seed 12, these lines lead to the morning of day 13, in the season that test/run.sh wins.
pub const until_day_13 = """
  fire bertha all\ncharge all\ngo\ngo\ngo
  repair agnes 22\nfire diesel 21-8\ngo\ngo
  fire diesel off\nrepair bertha 23\ngo\ngo\ngo\ngo
  repair agnes 22\nfire diesel 21-8\ngo\ngo
  fire diesel 15-22\ngo
  """
