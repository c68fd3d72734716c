// A game in which this night is being played.
pub fn playing(tonight: Night) -> Game { Game { ..Game.new(1), tonight, phase: :playing } }
