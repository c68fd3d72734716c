// Fixtures that set up a game for any test. They're here because only this file may write a Game's
// fields.

// A game in which this night is being played.
pub fn playing(tonight: Night) -> Game { Game { ..Game.new(1), tonight, phase: :playing } }

// Puts this in place of the night that's being played.
pub fn skip_to(edit game: Game, tonight: Night) { game.tonight = tonight }

// A game in which this night has just ended, and no other has been played.
pub fn at_dawn(tonight: Night) -> Game {
  var game = playing(tonight)
  game.step()
  game
}
