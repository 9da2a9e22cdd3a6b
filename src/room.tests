// Users whose copies lag behind the board make random gestures, and the rules in NOTES.md are
// checked after each one.
import random
import ./client { BoardCopy }
import ./helpers { Team }
import ./messages
import ./model

type Gesture =
  | down
  | draw
  | up
  | box
  | arrow
  | erase
  | pick
  | select
  | select_much
  | move
  | resize
  | group
  | ungroup
  | front
  | back
  | delete

fn Gesture.needs_selection(self) -> Bool {
  self is :move | :resize | :group | :ungroup | :front | :back | :delete
}

// `chosen` is what they last selected, as they saw it.
type Player { user: UserId, screen: BoardCopy = BoardCopy(), chosen: List<Object> = [] }

// `boards` has the objects that there were at each revision.
type Session { team: Team, players: List<Player>, boards: List<List<Object>>, rng: random.Rng }

fn Session.new(seed: u32, take history: History) -> Session {
  var session = Session { team: Team(history), players: [], boards: [[]], rng: random.new(seed) }
  for i in 0..3 {
    session.players.push(Player { user: session.team.room.join() })
    session.catch_up(i)
  }

  session
}

fn Session.objects(self) -> List<Object> { @team.room.board.objects_where(_ => true) }

// Delivers some of what a player has yet to receive.
fn Session.catch_up(edit self, player: Int) {
  edit screen = @players[player].screen
  screen.receive(@team.update_after(screen.revision, max_size: 100 * @rng.below(10)))
  then = @boards[screen.revision else panic("an update ends with its revision")]
  expect screen.lines() == then.map(object => "{messages.object_line(object).trim()}")
}

fn Session.numbers(edit self, count: Int, low: Int, high: Int) -> Text {
  var words = List<Text>()
  for _ in 0..count { words.push("{low + @rng.below(high - low + 1)}") }
  words.join(" ")
}

fn Session.points(edit self, count: Int) -> Text { @numbers(2 * count, 0, 60) }

fn Session.random_line(edit self, gesture: Gesture, seen: Int) -> Text {
  count = 1 + @rng.below(3)
  match gesture {
    :down => "down 000000 2 {@points(count)}"
    :draw => "draw {@points(count)}"
    :box => "box 000000 2 {@points(2)}"
    :arrow => "arrow {seen} 000000 2 {@points(2)}"
    :erase => "erase {seen} {@numbers(1, 1, 15)} {@points(count)}"
    :pick => "pick {seen} {@points(1)}"
    :select => "select {seen} {@points(2)}"
    :select_much => "select {seen} {@numbers(2, -20, 20)} {@numbers(2, 40, 80)}"
    :move => "move {@numbers(2, -15, 15)}"
    :resize => "resize {@numbers(4, -10, 10)}"
    :up | :group | :ungroup | :front | :back | :delete => gesture.name
  }
}

fn Session.step(edit self) {
  player = @rng.below(@players.size)
  if @rng.below(2) == 0 { @catch_up(player) }
  seen = @players[player].screen.revision else panic("a player has received the board")
  if @team.room.history.reaches_back_to(seen) {
    expect @team.room.view(seen).objects_where(_ => true) == @boards[seen]
  }

  before = @objects()
  gesture: Gesture = Gesture.all[@rng.below(Gesture.all.size)]
  line = @random_line(gesture, seen)
  reply = @team.say(@players[player].user, line)
  after = @objects()
  if @team.room.revision() == @boards.size { @boards.push(after) } else { expect after == before }

  model.check_arrows(before, after)
  if reply.starts_with("error") { expect after == before }

  screen = @boards[seen]
  edit chosen = @players[player].chosen
  selected = model.left_of(chosen, before)
  if gesture.needs_selection() and selected.is_empty() {
    expect reply == "error nothing_selected"
    return
  }

  if gesture is :move | :resize {
    return model.check_drag(line, reply, selected, before, after)
  }

  if not reply.starts_with("ok") { return }
  match gesture {
    :down | :box => model.check_added(reply, before, after)
    :arrow => {
      model.check_added(reply, before, after)
      model.check_new_arrow(line, screen, after)
    }
    :erase => model.check_eraser(line, screen, before, after)
    :pick => chosen = model.check_pick(line, reply, screen)
    :select | :select_much => chosen = model.check_select(line, reply, screen)
    :group => {
      group = reply.trim_prefix("ok ").to_int() else panic("the reply has the group")
      model.check_group(group, selected, before, after)
    }
    :ungroup => model.check_group(none, selected, before, after)
    :front | :back => model.check_restack(gesture is :front, selected, before, after)
    :delete => model.check_delete(selected, before, after)
    :draw | :up | :move | :resize => {}
  }

  if gesture is :pick | :select | :select_much { expect after == before }
}

// With the small history, players often fall behind it and are sent the whole board.
test "the rules hold whatever lagging users do" (seed: u32, is_history_small: Bool) {
  set_time_limit(120s)
  var session = Session(seed, if is_history_small { History(capacity: 2000) } else { History() })
  for _ in 0..150 { session.step() }
}
