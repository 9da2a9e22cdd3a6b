// What each command does to the room.
part of room

data Outcome {
  ids: List<Id> = [],        // for the reply
  action: Action? = none,    // what it did, if that's a step or a part of one
  found: List<Object> = [],  // what a drag took hold of, where that was before it
  growth: Growth? = none,    // for selections, as choices.stet explains
}

fn added(id: Id) -> Outcome { Outcome { ids: [id], action: :added([Trace.all_of(id)]) } }

fn erased(take made: List<Cut>) -> Outcome {
  Outcome { action: if made.is_empty() { none } else { :erased(made) } }
}

fn arranged(take made: List<Reassignment>) -> Outcome {
  Outcome { action: if made.is_empty() { none } else { :arranged(made) } }
}

fn Room.carry_out(edit self, user: UserId, command: Command) -> Outcome {
  proved require is_same(@history.boards[@history.revision], @board.objects)
  claim if succeeds and command is :erase(seen, _) | :wipe(seen, _) {
    seen <= @history.revision
      and spares_unreceived(@history.boards[seen], (old @board).objects, @board.objects)
  }

  claim if succeeds and command is :pick(seen, _) | :select(seen, _) {
    seen <= @history.revision and every id in result.ids { @history.boards[seen].has(id) }
  }

  // A delete only removes objects, and leaves their arrows to the end of the change.
  claim if succeeds and command is :delete {
    identical(@board.moved, (old @board).moved) and every id: Id {
      not @board.has(id) or identical(@board.objects.get(id), (old @board).objects.get(id))
    }
  }

  match command {
    :down(style, points) => @put_pen_down(user, style, points)
    :draw(points) => @draw(user, points)
    :up => @lift_pen(user)
    :box(style, frame) => @add_box(style, frame)
    :arrow(seen, style, line) => @add_arrow(seen, style, line)
    :erase(seen, eraser) => @erase(seen, eraser)
    :wipe(seen, eraser) => @wipe(seen, eraser)
    :pick(seen, point) => @select(user, seen, :point(point))
    :select(seen, area) => @select(user, seen, :area(area))
    :move(edges) => @drag(user, edges, made => :moved(made))
    :resize(edges) => @drag(user, edges, made => :resized(made))
    :group => @group(user)
    :ungroup => arranged(@users.at(user).selection.set_group(edit @board, none))
    :front => arranged(@users.at(user).selection.bring_to_front(edit @board))
    :back => arranged(@users.at(user).selection.send_to_back(edit @board))
    :delete => Outcome { action: :deleted(@users.at(user).selection.delete(edit @board)) }
    :undo | :redo if @users.at(user).pen is not none => fail Refusal.pen_is_down
    :undo => @undo(user)
    :redo => @redo(user)
  }
}

fn Room.put_pen_down(edit self, user: UserId, style: Style, points: [Point]) -> Outcome {
  if @users.at(user).pen is not none { fail Refusal.pen_is_down }
  held = pen.down(edit @board, style, points)
  @users.at_to_edit(user).pen = held
  added(held.stroke)
}

fn Room.draw(edit self, user: UserId, points: [Point]) -> Outcome {
  edit held = @users.at_to_edit(user).pen else fail Refusal.pen_is_up
  ink = Trace.after(held.stroke, held.tip.at)
  held.draw(edit @board, points)
  Outcome { growth: :drawn(ink) }
}

fn Room.lift_pen(edit self, user: UserId) -> Outcome {
  held = @users.at_to_edit(user).pen.take() else fail Refusal.pen_is_up
  held.up(edit @board)
  Outcome {}
}

fn Room.add_box(edit self, style: Style, frame: Rect) -> Outcome {
  if frame.width() < unit or frame.height() < unit { fail Refusal.too_small }
  added(@board.add(style, :box(frame)))
}

fn Room.add_arrow(edit self, seen: Revision, style: Style, line: Segment) -> Outcome {
  proved require is_same(@history.boards[@history.revision], @board.objects)

  arrow = @board.routed(Arrow.drawn_on(@history.view(@board, seen), line))
  added(@board.add(style, :arrow(arrow)))
}

fn Room.erase(edit self, seen: Revision, eraser: Eraser) -> Outcome {
  proved require is_same(@history.boards[@history.revision], @board.objects)

  nearby = eraser.strokes_nearby(@history.view(@board, seen))
  erased(cutting.erase(edit @board, eraser, nearby, proof_only(@history.boards[seen])))
}

fn Room.wipe(edit self, seen: Revision, eraser: Eraser) -> Outcome {
  proved require is_same(@history.boards[@history.revision], @board.objects)

  touched = eraser.strokes_touched(@history.view(@board, seen))
  erased(cutting.wipe(edit @board, touched, proof_only(@history.boards[seen])))
}

// The reply has the ids that the objects had when the user saw them.
fn Room.select(edit self, user: UserId, seen: Revision, target: Target) -> Outcome {
  proved require is_same(@history.boards[@history.revision], @board.objects)

  view = @history.view(@board, seen)
  chosen = target.objects(view)
  since = @history.growth_after(seen)
  choice = Choice(chosen, view, since, @pen_tips())
  @users.at_to_edit(user).selection = Selection.of(choice, choices.rejoined_in(since))
  Outcome { ids: chosen.map(object => object.id) }
}

// A move and a resize differ only in how they're undone, and so in their action.
fn Room.drag(edit self, user: UserId, edges: Drag, as_action: fn(take Drags) -> Action) -> Outcome {
  found = @users.at(user).selection.objects(@board)
  made = selection.drag(edit @board, found, edges) else return Outcome { found }
  Outcome { action: as_action(made), found }
}

fn Room.group(edit self, user: UserId) -> Outcome {
  group = @board.new_id()
  Outcome { ..arranged(@users.at(user).selection.set_group(edit @board, group)), ids: [group] }
}

fn Room.undo(edit self, user: UserId) -> Outcome {
  tips = @pen_tips()
  rejoined = @users.at_to_edit(user).journal.undo(edit @board, tips)
  Outcome { growth: if rejoined.is_empty() { none } else { :rejoined(Frozen.of(rejoined)) } }
}

fn Room.redo(edit self, user: UserId) -> Outcome {
  tips = @pen_tips()
  @users.at_to_edit(user).journal.redo(edit @board, tips)
  Outcome {}
}

// This goes through every user, so a command asks for it only if it needs it.
fn Room.pen_tips(self) -> PenTips {
  var tips: PenTips = Map()
  @users.each((_, user) => {
    if user.pen is some(held) { tips[held.stroke] = held.tip.at }
  })

  tips
}
