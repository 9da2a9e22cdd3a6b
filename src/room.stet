// The state that all connections share, and what each command does to it. A command edits a draft,
// which is dropped if the command is refused or panics, so it never has to undo anything.
import shared_state { SharedState, Table, Visitor }
import ./actions { Action }
import ./arranging { Reassignment }
import ./arrows { Arrow }
import ./board { Board, Limits }
import ./commands { Command }
import ./eraser { spares_unreceived }
import ./mending { PenTips }
import ./geometry { unit }
import ./history { Batch, History, InkNews, Revision }
import ./journal { Journal }
import ./objects { Id, Object, Trace }
import ./pen { Pen }
import ./refusal { Refusal }
import ./selection { Selection }
import ./reversals { is_same }
import ./view { View }

pub shared port Shared = SharedState<Room>

pub type UserId = Int

// What one connection has in its hands.
data User {
  pen: Pen? = none,
  selection: Selection = Selection.empty(),
  journal: Journal = Journal(),
}

// The ids for a command's reply, and what it did, if that's a step or a part of one.
data Outcome { ids: List<Id> = [], action: Action? = none, news: InkNews? = none }

fn added(id: Id) -> Outcome { Outcome { ids: [id], action: :added([Trace.all_of(id)]) } }

fn arranged(take made: List<Reassignment>) -> Outcome {
  Outcome { action: if made.is_empty() { none } else { :arranged(made) } }
}

// The reply has the ids that the objects had when the user saw them.
fn User.select(edit self, chosen: [Object], seen: View, news: [InkNews], tips: PenTips) -> Outcome {
  @selection = Selection.of(chosen, seen, news, tips)
  Outcome { ids: chosen.map(object => object.id) }
}

pub type Room {
  board: Board,
  history: History,
  users: Table<UserId, User> = Table(),
  last_user: UserId = 0,
}
  claim is_same(@history.boards[@history.revision], @board.published)

// What a client is sent to bring its copy closer to the board.
pub type Update = changes(Batch) | whole_board(List<Object>, Revision)

pub fn Room.new(take history: History = History(), limits: Limits = Limits {}) -> Room {
  require history.revision == 0

  Room { board: Board(limits), history }
}

pub fn Room.visit_tables(edit self, edit visitor: Visitor) {
  @board.visit_tables(edit visitor)
  @history.visit_tables(edit visitor)
  @users.visit(edit visitor)
}

pub fn Room.join(edit self) -> UserId {
  @last_user += 1
  @users.put(@last_user, User {})
  @last_user
}

// A stroke that the user was drawing stays on the board, finished. It's safe to call this twice.
pub fn Room.leave(edit self, id: UserId) {
  user = @users.get(id) else return
  if user.pen is some(held) {
    held.up(edit @board) catch _ { panic("lifting a pen adds nothing to the board") }
  }

  @users.remove(id)
  @publish_change(none)
}

pub fn Room.revision(self) -> Revision { @history.revision }

pub fn Room.view(self, seen: Revision) -> View {
  require @board.is_settled()

  @history.view(@board, seen)
}

// `sent` is none for a client that has just connected.
pub fn Room.update_after(self, sent: Revision?, max_size: Size) -> Update {
  // A whole board has all the objects and no others, from the back to the front.
  claim if result is :whole_board(listed, revision) {
    revision == @history.revision and objects.is_stacked(listed) and every object: Object {
      listed.has(object) == (@board.objects.get(object.id) == object)
    }
  }

  if sent is some(revision) and @history.reaches_back_to(revision) {
    return :changes(@history.batch_after(revision, max_size))
  }

  :whole_board(@board.objects_where(_ => true), @history.revision)
}

// Returns the ids for the reply.
pub fn Room.run(edit self, user: UserId, command: Command) -> List<Id> fails Refusal {
  require @board.is_settled()  // The draft of a refused command has been dropped.
  claim if succeeds { board.has_arrows_in_place(@board.objects) }

  // An eraser removes no ink that wasn't on the board at the revision that its user saw.
  claim if succeeds and command is :erase(seen, _) {
    seen <= old @history.revision
      and spares_unreceived((old @history).boards[seen], (old @board).objects, @board.objects)
  }

  // Nothing is chosen that has arrived since the user looked.
  claim if succeeds and command is :pick(seen, _) | :select(seen, _) {
    seen <= old @history.revision and every id in result { (old @history).boards[seen].has(id) }
  }

  // An end whose box is deleted stays where it was.
  claim if succeeds and command is :delete {
    every id: Id {
      if @board.has(id) {
        board.has_followed((old @board).objects.get(id), @board.objects.get(id), @board.objects)
      }
    }
  }

  // Nor does any other end move, however the boxes lay.
  claim if succeeds and command is :delete {
    every id: Id {
      board.has_stayed((old @board).objects.get(id), @board.objects.get(id))
    }
  }

  needs_tips = command is :pick(_, _) | :select(_, _) | :undo | :redo
  tips: PenTips = if needs_tips { @pen_tips() } else { Map() }
  edit sender = @users.at_to_edit(user)
  Outcome { ids, action, news } = carry_out(edit @board, @history, tips, edit sender, command)
  sender.journal.record(command, action)
  if not @board.is_within_limits() { fail Refusal.board_full }
  if news is some(:rejoined(strokes)) { @add_to_selections(strokes.value) }
  @publish_change(news)
  ids
}

fn Room.add_to_selections(edit self, rejoined: [Trace]) {
  for id in @users.keys() {
    wider = @users.at(id).selection.with_rejoined(rejoined) else continue
    @users.at_to_edit(id).selection = wider
  }
}

fn Room.pen_tips(self) -> PenTips {
  var tips: PenTips = Map()
  @users.each((_, user) => {
    if user.pen is some(held) { tips[held.stroke] = held.tip.at }
  })

  tips
}

fn Room.publish_change(edit self, take news: InkNews?) {
  edits = @board.finish_change()
  if not edits.is_empty() { @history.record(edits, news, proof_only(@board.objects)) }
}

fn carry_out(
  edit board: Board,
  history: History,
  tips: PenTips,
  edit user: User,
  command: Command,
) -> Outcome {
  proved require is_same(history.boards[history.revision], board.objects)
  claim if succeeds and command is :erase(seen, _) {
    seen <= history.revision
      and spares_unreceived(history.boards[seen], (old board).objects, board.objects)
  }

  claim if succeeds and command is :pick(seen, _) | :select(seen, _) {
    seen <= history.revision and every id in result.ids { history.boards[seen].has(id) }
  }

  match command {
    :down(style, points) => {
      if user.pen is not none { fail Refusal.pen_is_down }
      held = pen.down(edit board, style, points)
      user.pen = held
      return added(held.stroke)
    }
    :draw(points) => {
      edit held = user.pen else fail Refusal.pen_is_up
      ink = Trace.after(held.stroke, held.tip.at)
      held.draw(edit board, points)
      return Outcome { news: :drawn(ink) }
    }
    :up => {
      held = user.pen.take() else fail Refusal.pen_is_up
      held.up(edit board)
    }
    :box(style, frame) => {
      if frame.width() < unit or frame.height() < unit { fail Refusal.too_small }
      return added(board.add(style, :box(frame)))
    }
    :arrow(seen, style, line) => {
      arrow = board.routed(Arrow.drawn_on(history.view(board, seen), line))
      return added(board.add(style, :arrow(arrow)))
    }
    :erase(seen, eraser) => {
      strokes = eraser.strokes_nearby(history.view(board, seen))
      cuts = eraser.erase(edit board, strokes, proof_only(history.boards[seen]))
      if not cuts.is_empty() { return Outcome { action: :erased(cuts) } }
    }
    :pick(seen, point) => {
      view = history.view(board, seen)
      return user.select(selection.at_point(view, point), view, history.news_after(seen), tips)
    }
    :select(seen, area) => {
      view = history.view(board, seen)
      return user.select(selection.inside(view, area), view, history.news_after(seen), tips)
    }
    :move(drag) => {
      found = user.selection.objects(board)
      made = selection.drag(edit board, found, drag) else return Outcome {}
      return Outcome { action: :moved(made) }
    }
    :resize(drag) => {
      found = user.selection.objects(board)
      user.journal.begin_resize(found)
      made = selection.drag(edit board, found, drag) else return Outcome {}
      return Outcome { action: :resized(made) }
    }
    :group => {
      group = board.new_id()
      return Outcome { ..arranged(user.selection.set_group(edit board, group)), ids: [group] }
    }
    :ungroup => return arranged(user.selection.set_group(edit board, none))
    :front => return arranged(user.selection.bring_to_front(edit board))
    :back => return arranged(user.selection.send_to_back(edit board))
    :delete => return Outcome { action: :deleted(user.selection.delete(edit board)) }
    :undo | :redo if user.pen is not none => fail Refusal.pen_is_down
    :undo => {
      rejoined = user.journal.undo(edit board, tips)
      if not rejoined.is_empty() { return Outcome { news: :rejoined(Frozen.of(rejoined)) } }
    }
    :redo => user.journal.redo(edit board, tips)
  }

  Outcome {}
}
