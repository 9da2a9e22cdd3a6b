// Users whose copies lag behind the board make random gestures, and the rules in NOTES.md are
// checked after each one.
import random
import ./client { BoardCopy }
import ./helpers { Team }
import ./messages
import ./model
import ./steps_model { Change, Steps }

type Gesture =
  | down
  | draw
  | up
  | box
  | arrow
  | erase
  | pick
  | select
  | select_much
  | move
  | resize
  | group
  | ungroup
  | front
  | back
  | delete
  | erase_on  // It begins where the last erase or wipe ended.
  | wipe
  | wipe_on
  | undo
  | redo

fn Gesture.needs_selection(self) -> Bool {
  self is :move | :resize | :group | :ungroup | :front | :back | :delete
}

type Player {
  user: UserId,
  screen: BoardCopy = BoardCopy(),
  chosen: List<Object> = [],  // what they last selected, as they saw it
  chosen_at: Int = 0,         // the revision that they saw then
  stroke: Object? = none,     // what they're drawing, as their pen last left it
  eraser_at: Text = "0 0",
  steps: Steps = Steps(),
}

type Session {
  team: Team,
  twin: Team,  // It has room for anything, is given what was accepted, and has to answer alike.
  limits: Limits,
  players: List<Player> = [],
  boards: List<List<Object>> = [[]],  // the objects that there were at each revision
  grown: List<List<Object>> = [[]],   // the strokes that each revision made longer
  ends: Map<(Id, Int), model.EndRecord> = Map(),
  rng: random.Rng,
}

// With the small history, players often fall behind it and are sent the whole board. With the small
// board, commands are often refused partway.
fn Session.new(seed: u32, is_history_small: Bool, is_board_small: Bool) -> Session {
  history = if is_history_small { History(capacity: 2000) } else { History() }
  limits = if is_board_small { Limits { objects: 8, points: 20 } } else { Limits {} }
  var session = Session {
    team: Team(history, limits),
    twin: Team(history),
    limits,
    rng: random.new(seed),
  }

  for i in 0..3 {
    session.players.push(Player { user: session.team.room.join() })
    _ = session.twin.room.join()
    session.catch_up(i)
  }

  session
}

fn Session.objects(self) -> List<Object> { @team.room.board.objects_where(_ => true) }

// Returns the board, which can have changed only if there's a new revision.
fn Session.record_board(edit self) -> List<Object> {
  now = @objects()
  if @team.room.revision() == @boards.size {
    @grown.push(model.grown(@boards[@boards.size - 1], now))
    model.check_attachments(edit @ends, now)
    @boards.push(now)
  }

  expect now == @boards[@team.room.revision()]
  now
}

fn Session.held_by(self, player: Player) -> List<Object> {
  unseen = player.chosen_at + 1
  since = @grown[unseen..].flat_map(strokes => strokes)
  model.held(player.chosen, @boards[..unseen], since, @objects())
}

// Delivers some of what a player has yet to receive.
fn Session.catch_up(edit self, player: Int) {
  edit screen = @players[player].screen
  screen.receive(@team.update_after(screen.revision, max_size: 100 * @rng.below(10)))
  then = @boards[screen.revision else panic("an update ends with its revision")]
  expect screen.lines() == then.map(object => "{messages.object_line(object).trim()}")
}

fn Session.numbers(edit self, count: Int, low: Int, high: Int) -> Text {
  var words = List<Text>()
  for _ in 0..count { words.push("{low + @rng.below(high - low + 1)}") }
  words.join(" ")
}

fn Session.points(edit self, count: Int) -> Text { @numbers(2 * count, 0, 60) }

fn Session.random_line(edit self, gesture: Gesture, seen: Int, eraser_at: Str) -> Text {
  count = 1 + @rng.below(3)
  match gesture {
    :down => "down 000000 2 {@points(count)}"
    :draw => "draw {@points(count)}"
    :box => "box 000000 2 {@points(2)}"
    :arrow => "arrow {seen} 000000 2 {@points(2)}"
    :erase => "erase {seen} {@numbers(1, 1, 15)} {@points(count)}"
    :erase_on => "erase {seen} {@numbers(1, 1, 4)} {eraser_at} {@points(1)}"
    :wipe => "wipe {seen} {@numbers(1, 1, 8)} {@points(count)}"
    :wipe_on => "wipe {seen} {@numbers(1, 1, 4)} {eraser_at} {@points(1)}"
    :pick => "pick {seen} {@points(1)}"
    :select => "select {seen} {@points(2)}"
    :select_much => "select {seen} {@numbers(2, -20, 20)} {@numbers(2, 40, 80)}"
    :move => "move {@numbers(2, -15, 15)}"
    :resize => "resize {@numbers(4, -10, 10)}"
    :up | :group | :ungroup | :front | :back | :delete | :undo | :redo => gesture.name
  }
}

// The player disconnects, and comes back as a latecomer.
fn Session.reconnect(edit self, player: Int) {
  before = @objects()
  @team.room.leave(@players[player].user)
  @twin.room.leave(@players[player].user)
  after = @record_board()
  model.check_up(@players[player].stroke, before, after)

  @players[player] = Player { user: @team.room.join() }
  _ = @twin.room.join()
  @catch_up(player)
}

// A gesture that a player has made, and what came of it.
data Turn { player: Int, gesture: Gesture, seen: Int, line: Text, reply: Text, change: Change }

fn Turn.was_accepted(self) -> Bool { @reply.starts_with("ok") }

fn Session.play(edit self, player: Int, gesture: Gesture) {
  if @rng.below(40) == 0 { @reconnect(player) }
  if @rng.below(2) == 0 { @catch_up(player) }
  seen = @players[player].screen.revision else panic("a player has received the board")
  @check_view(seen)

  turn = @make_gesture(player, gesture, seen)
  @check_twin(turn)
  @check_steps(turn)
  @check_board(turn)
  @check_reply(turn)
  @check_open_strokes(turn.change.after)
}

fn Session.make_gesture(edit self, player: Int, gesture: Gesture, seen: Int) -> Turn {
  before = @objects()
  selected = if gesture.needs_selection() { @held_by(@players[player]) } else { [] }
  line = @random_line(gesture, seen, @players[player].eraser_at)
  reply = @team.say(@players[player].user, line)
  after = @record_board()
  Turn { player, gesture, seen, line, reply, change: Change { before, after, selected } }
}

fn Session.check_view(self, seen: Int) {
  if @team.room.history.reaches_back_to(seen) {
    expect @team.room.view(seen).objects_where(_ => true) == @boards[seen]
  }
}

fn Session.check_twin(edit self, turn: Turn) {
  if turn.was_accepted() {
    expect @twin.say(@players[turn.player].user, turn.line) == turn.reply
  }

  expect @twin.room.board.objects_where(_ => true) == turn.change.after
  expect @twin.room.revision() == @team.room.revision()
}

// A refused command changes nothing, and the model of steps judges any other.
fn Session.check_steps(edit self, turn: Turn) {
  if turn.was_accepted() {
    drawn = @players.filter_map(each => each.stroke)
    @players[turn.player].steps.check(turn.line, turn.change, drawn)
  } else {
    expect turn.change.after == turn.change.before
  }
}

// These hold after any command.
fn Session.check_board(self, turn: Turn) {
  Change { before, after, .. } = turn.change
  expect model.fits(after, @limits)
  steps_model.check_no_ink_twice(after)
  if turn.gesture is :undo | :redo {
    model.check_ends_on_boxes(after)
  } else {
    model.check_arrows(before, after)
  }
}

// The gesture did what it should, or was refused for a true reason.
fn Session.check_reply(edit self, turn: Turn) {
  Turn { player, gesture, seen, line, reply, change } = turn
  if gesture.needs_selection() and change.selected.is_empty() {
    expect reply == "error nothing_selected"
  } else if gesture is :move | :resize {
    model.check_drag(line, reply, change.selected, change.before, change.after)
  } else if reply.starts_with("error") {
    expect @has_reason(reply, @players[player], gesture, line, seen)
  } else {
    @players[player].check_accepted(gesture, line, reply, @boards[seen], change)
    if gesture is :pick | :select | :select_much { @players[player].chosen_at = seen }
  }
}

// A stroke is open just while its pen can add to it.
fn Session.check_open_strokes(self, now: [Object]) {
  for object in now {
    :ink(piece) = object.figure else continue
    expect piece.is_open == @players.any(each => each.stroke?.id == object.id)
  }
}

fn Session.has_reason(
  self,
  reply: Str,
  player: Player,
  gesture: Gesture,
  line: Str,
  seen: Int,
) -> Bool {
  match reply {
    "error pen_is_down" => gesture is :down | :undo | :redo and player.stroke is not none
    "error pen_is_up" => gesture is :draw | :up and player.stroke is none
    "error nothing_to_undo" =>
      gesture is :undo and player.stroke is none and not player.steps.can_undo()
    "error nothing_to_redo" =>
      gesture is :redo and player.stroke is none and not player.steps.can_redo()
    "error too_small" =>
      line.words().list() is ["box", _, _, x1, y1, x2, y2] and (x1 == x2 or y1 == y2)
    "error board_full" => @would_overfill(player.user, line)
    "error too_far_behind" => not @team.room.history.reaches_back_to(seen)
    else => false
  }
}

// Whether a command would leave more than the limits allow, if there were room to carry it out.
fn Session.would_overfill(self, user: UserId, line: Str) -> Bool {
  var roomy = copy @twin
  roomy.run(user, [line])
  not model.fits(roomy.room.board.objects_where(_ => true), @limits)
}

fn Player.check_accepted(
  edit self,
  gesture: Gesture,
  line: Str,
  reply: Str,
  seen: [Object],
  change: Change,
) {
  Change { before, after, selected } = change
  match gesture {
    :down => {
      expect @stroke is none
      model.check_added(reply, before, after)
      @stroke = after.last()
    }
    :draw => @stroke = model.check_draw(line, @stroke else panic("the pen is up"), before, after)
    :up => {
      expect @stroke is not none
      model.check_up(@stroke.take(), before, after)
    }
    :box => model.check_added(reply, before, after)
    :arrow => {
      model.check_added(reply, before, after)
      model.check_new_arrow(line, seen, after)
    }
    :erase | :erase_on => {
      model.check_eraser(line, seen, before, after)
      @eraser_at = line.words().list().last_items(2).join(" ")
    }
    :wipe | :wipe_on => {
      model.check_wipe(line, seen, before, after)
      @eraser_at = line.words().list().last_items(2).join(" ")
    }
    :pick => @chosen = model.check_pick(line, reply, seen)
    :select | :select_much => @chosen = model.check_select(line, reply, seen)
    :group => {
      group = reply.trim_prefix("ok ").to_int() else panic("the reply has the group")
      model.check_group(group, selected, before, after)
    }
    :ungroup => model.check_group(none, selected, before, after)
    :front | :back => model.check_restack(gesture is :front, selected, before, after)
    :delete => model.check_delete(selected, before, after)
    :move | :resize => {}
    :undo | :redo => expect @stroke is none and reply == "ok"
  }

  if gesture is :pick | :select | :select_much { expect after == before }
}

test "the rules hold whatever lagging users do" (
  seed: u32,
  is_history_small: Bool,
  is_board_small: Bool,
) {
  set_time_limit(120s)
  var session = Session(seed, is_history_small, is_board_small)
  for _ in 0..200 {
    session.play(session.rng.below(3), Gesture.all[session.rng.below(Gesture.all.size)])
  }
}

// Single gestures seldom make a run, or several undos in a row.
const phrases: List<List<Gesture>> = [
  [:down, :draw],
  [:draw, :up],
  [:down, :up],
  [:box, :box, :arrow, :arrow],
  [:erase_on],
  [:erase, :erase_on, :erase_on],
  [:wipe_on],
  [:wipe, :wipe_on, :wipe_on],
  [:pick, :delete],
  [:pick, :move],
  [:pick, :resize],
  [:select_much, :move, :move],
  [:select_much, :resize, :resize],
  [:move],
  [:resize],
  [:select_much, :group, :front],
  [:pick, :ungroup, :back],
  [:up, :undo, :undo, :undo],
  [:undo, :undo, :undo, :redo, :redo, :redo],
  [:redo, :redo, :undo],
]

type PlayerCount = Int where 1 <= it <= 3

test "the rules hold for users who undo and redo a great deal" (
  seed: u32,
  count: PlayerCount,
  is_board_small: Bool,
) {
  set_time_limit(120s)
  var session = Session(seed, is_history_small: false, is_board_small)

  // With only some of the phrases, users are likelier to get in each other's way.
  var chosen: List<List<Gesture>> = [[:up, :undo], [:redo]]
  chosen.append(phrases.filter(_ => session.rng.below(2) == 0))
  for _ in 0..78 {
    player = session.rng.below(count)
    for gesture in chosen[session.rng.below(chosen.size)] { session.play(player, gesture) }
  }
}

test "the rules hold for a user who selects while others cut and rejoin strokes" (seed: u32) {
  set_time_limit(120s)
  var session = Session(seed, is_history_small: false, is_board_small: false)

  // One player draws, one erases and one selects.
  parts: List<List<Gesture>> = [
    [:down, :draw, :up],
    [:erase, :erase_on, :undo, :undo, :redo],
    [:pick, :select_much, :select_much, :front, :undo],
  ]

  for _ in 0..150 {
    player = session.rng.below(3)
    session.play(player, parts[player][session.rng.below(parts[player].size)])

    // This shows what the selection holds, and leaves the strokes able to rejoin.
    var probe = copy session
    probe.play(2, :delete)
  }
}

test "the rules hold for users who remove and return boxes and their arrows" (seed: u32) {
  set_time_limit(120s)
  var session = Session(seed, is_history_small: false, is_board_small: false)
  for gesture in [Gesture.box, :arrow] {
    for _ in 0..4 { session.play(session.rng.below(3), gesture) }
  }

  choices: List<List<Gesture>> = [[:pick, :delete], [:pick, :move], [:undo], [:undo], [:redo]]
  for _ in 0..100 {
    player = session.rng.below(3)
    for gesture in choices[session.rng.below(choices.size)] { session.play(player, gesture) }
  }
}
