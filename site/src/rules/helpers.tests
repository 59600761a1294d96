import ./feed { Feed, Input }
import ./remote { Remote }

pub fn input(buttons: Str, arrival: Int) -> Input? { Input { buttons, arrival } }

// A player for each feed.
pub fn heard(feeds: [Feed]) -> List<Remote> {
  List.filled_by(feeds.size, player => Remote(player, feeds[player]))
}
