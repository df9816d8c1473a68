// One game's studs and their moves. All of it may be shown to everyone in the game.
import server/store

pub type Name = Text
  where 1 <= it.char_count() <= 80 and not it.is_blank(), "must be 1 to 80 characters"

// The highest coefficient of kinship that a sire and a dam may have.
pub type KinshipLimit = Decimal(6) where 0 <= it <= 1

pub type Game { pub readonly title: Name, pub readonly kinship_limit: KinshipLimit }
pub Game is store.Row
pub Game is Equal

pub fn Game.new(title: Name, kinship_limit: KinshipLimit) -> Game { Game { title, kinship_limit } }
