// One game, as it's stored.
import server/store
import ./atlas { Atlas }
import ./calendar { Calendar }

pub type Title = Text where 1 <= it.char_count() <= 80

pub type Game {
  pub readonly title: Title,
  pub readonly host: Text,
  pub readonly calendar: Calendar,
  pub readonly atlas: Atlas,
}

pub Game is store.Row

pub fn Game.new(title: Title, host: Str, calendar: Calendar, take atlas: Atlas) -> Game {
  Game { title, host, calendar, atlas }
}
