// The color of each order's water.
import ./lineup { Role }

pub table Color | deep: Str | main: Str | spray: Str {
  blue          | "#1b55b0" | "#45a5ff" | "#a8d8ff"
  violet        | "#5b3bb0" | "#b08aff" | "#dccbff"
  rose          | "#a8325c" | "#ff86a6" | "#ffc9d8"
  orange        | "#a85218" | "#ffa55c" | "#ffd6b3"
  lime          | "#4c7d1c" | "#a3d95f" | "#d8f2b3"
  teal          | "#0b7a78" | "#2fe0b5" | "#aaf7e4"
  gold          | "#7d6608" | "#f2dc5d" | "#fbf3c0"
}

// Teal and gold are kept for the orders that mix games: the best, and a leader that overtakes it.
const for_games: [Color] = [:blue, :violet, :rose, :orange, :lime]

pub fn of_game(game: Size) -> Color { for_games[game % for_games.size] }

pub fn of(role: Role) -> Color {
  match role {
    :alone(game) => of_game(game)
    :best => :teal
    :leader => :gold
  }
}
