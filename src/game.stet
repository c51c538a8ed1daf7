// A whole sitting: the board, and the attempts that start from it. Keys come in by `choose` and
// `press`, and time only by `tick`.
import ./attempt { Attempt, Speed }
import ./crossing { Move }
import ./logbook { Logbook }
import ./rope { Rope, last_rope }
import ./walker { degree }

// What a key can do on the board, and away from it.
pub type Choice = up | down | cross | practice
pub type Command = move(Move) | pause | go_on | go_back | leave

pub type Stage = board(selected: Rope) | rope(Attempt)

pub type Game {
  seed: u64,
  pub readonly stage: Stage,
  pub readonly logbook: Logbook,
  // Whether the latest crossing to be finished set a best.
  pub readonly is_new_best: Bool = false,
  // Whether the logbook has a best that isn't known to be in its file.
  pub readonly is_unsaved: Bool = false,
  pub readonly falls: Size = 0,
}
  // **A locked rope can't be crossed for points.** The rope before it has to have a best.
  claim if @stage is :rope(now) and now.speed is :full and now.crossing.rope > 1 {
    @logbook.best(now.crossing.rope - 1) is not none
  }
  // **A finish at full speed always counts,** and so opens the next rope.
  claim if @stage is :rope(now) and now.speed is :full and now.crossing.outcome() == :across {
    @logbook.best(now.crossing.rope) is some(best) and best >= now.crossing.points().total()
  }
  // **No best is lost or lowered,** and only a tick or a save changes any.
  claim every method { @logbook.keeps(old @logbook) }
  claim every method except [tick, note_save] { @logbook == old @logbook }
  claim every method except [note_save] {
    if old @is_unsaved { @is_unsaved }
  }
  claim every method except [tick] { @falls == old @falls }
  // **One speed from start to end,** unless the walker goes back after a fall. Practice can't turn
  // into a real crossing along the way.
  claim every method {
    if @stage is :rope(now) and (not now.crossing.is_at_start() or now.crossing.has_gone_back()) {
      old @stage is :rope(before)
        and (now.speed == before.speed
          or (now.speed is :practice and before.crossing.outcome() == :fell))
    }
  }

pub fn Game.new(seed: u64, logbook: Logbook = Logbook.new()) -> Game {
  Game { seed, stage: :board(logbook.highest_open()), logbook }
}

pub fn Game.tick_time(self) -> Duration {
  if @stage is :rope(attempt) { attempt.speed.tick_time } else { walker.tick_time }
}

// Whether the game is on the same row of the board as the other, or has the very same crossing.
pub spec fn Game.is_unmoved_from(self, other: Game) -> Bool {
  match other.stage {
    :board(before) => @stage is :board(now) and now == before
    :rope(before) => @stage is :rope(now) and identical(now.crossing, before.crossing)
  }
}

pub fn Game.pause(edit self) {
  claim @is_unmoved_from(old self)

  if edit @stage is :rope(attempt) { attempt.pause() }
}

pub fn Game.choose(edit self, choice: Choice) {
  claim if old @stage is :rope(_) { identical(self, old self) }
  claim if choice is :cross | :practice and @stage is :board(_) { @is_unmoved_from(old self) }

  // The rope that's taken is the selected one, in the same wind whether it's for practice or not.
  claim if old @stage is :board(selected) and @stage is :rope(taken) {
    taken.crossing.is_at_start()
      and taken.crossing.rope == selected
      and taken.state is :waiting(:start)
      and taken.is_in_step_with(Attempt.first(selected, :full, @seed))
  }

  :board(selected) = @stage else return
  match choice {
    :up => if selected > 1 { @stage = :board(selected - 1) }
    :down => if selected < last_rope { @stage = :board(selected + 1) }
    :cross => if @logbook.is_open(selected) {
      @stage = :rope(Attempt.first(selected, :full, @seed))
    }
    :practice => @stage = :rope(Attempt.first(selected, :practice, @seed))
  }
}

pub fn Game.press(edit self, command: Command) {
  claim if old @stage is :board(_) { identical(self, old self) }

  // **Keys take no time.** On the rope, no key moves the walker, the pole, the wind or the clock.
  // The only way off it is to leave for the board from a wait or a pause.
  claim if old @stage is :rope(before) and before.is_on_rope() {
    if command is :leave and before.state is :waiting(_) | :paused {
      @stage is :board(_)
    } else {
      @stage is :rope(now)
        and now.speed == before.speed
        and now.crossing.is_same_moment(before.crossing)
    }
  }

  // **One key retries,** on the same rope, at the same speed and at no cost in points.
  claim if command is :go_on and old @stage is :rope(before) and before.state is :fallen(_) {
    @stage is :rope(now)
      and now.state is :stepping_out(:start)
      and now.crossing.is_at_start()
      and now.crossing.rope == before.crossing.rope
      and now.speed == before.speed
      and @logbook == old @logbook
  }

  // **Going back** takes a fall. It waits at the checkpoint in practice, and isn't a new try.
  claim if command is :go_back and old @stage is :rope(before) {
    if before.state is :fallen(_) {
      @stage is :rope(now)
        and now.crossing.is_back_at_checkpoint_of(before.crossing)
        and now.state is :waiting(:checkpoint)
        and now.speed is :practice
        and now.is_same_try(before)
    } else {
      identical(self, old self)
    }
  }

  // From the far platform, the same key leads to a longer rope, or else to the board.
  claim if command is :go_on and old @stage is :rope(before) and before.state is :across(_) {
    if before.speed is :full and before.crossing.rope < 8 {
      @stage is :rope(now)
        and now.speed is :full
        and now.crossing.is_at_start()
        and now.crossing.rope == before.crossing.rope + 1
        and now.crossing.meters() > before.crossing.meters()
    } else {
      @stage is :board(_)
    }
  }

  // The board then has the rope that was practiced selected, or else the highest open one.
  claim if old @stage is :rope(before) and @stage is :board(selected) {
    selected
      == if before.speed is :practice { before.crossing.rope } else { @logbook.highest_open() }
  }

  :rope(attempt) = edit @stage else return
  match command {
    :move(move) => attempt.make_move(move)
    :pause => if attempt.is_running() { attempt.pause() } else { attempt.resume() }
    :go_back => attempt.go_back()
    :leave => if not attempt.is_running() { @stage = board_after(attempt, @logbook) }
    :go_on if attempt.is_on_rope() => attempt.resume()
    :go_on => match attempt_after(attempt, @seed) {
      some(next) => attempt = next
      none => @stage = board_after(attempt, @logbook)
    }
  }
}

// The retry after a fall, or the first try at the next rope. Neither waits for another key.
fn attempt_after(ended: Attempt, seed: u64) -> Attempt? {
  var next = if ended.state is :fallen(_) {
    ended.retry()
  } else {
    Attempt.first(try rope_after(ended), :full, seed)
  }

  next.resume()
  next
}

// The rope that the far platform leads to, or none if it leads to the board.
pub fn rope_after(attempt: Attempt) -> Rope? {
  if attempt.speed is :practice { none } else { Rope.of(attempt.crossing.rope + 1) }
}

fn board_after(attempt: Attempt, logbook: Logbook) -> Stage {
  :board(if attempt.speed is :practice { attempt.crossing.rope } else { logbook.highest_open() })
}

pub fn Game.tick(edit self) {
  claim if old @stage is :board(_) { identical(self, old self) }
  claim if old @stage is :rope(before) {
    @stage is :rope(now)
      and now.speed == before.speed
      and is_a_tick_after(now, before)
      and (now.speed is :full or @falls == old @falls)
  }

  // **Only a finish at full speed sets a best,** on its own rope and for its own points, and
  // never after going back.
  claim every other: Rope {
    if @logbook.best(other) != (old @logbook).best(other) {
      old @stage is :rope(before)
        and before.speed is :full
        and not before.crossing.has_gone_back()
        and before.is_on_rope()
        and @stage is :rope(now)
        and now.crossing.outcome() == :across
        and other == now.crossing.rope
        and @logbook.best(other) is some(best)
        and best == now.crossing.points().total()
    }
  }

  // A new best is saved in the very tick that sets it.
  claim if @logbook != old @logbook { @is_save_due() }

  :rope(attempt) = edit @stage else return
  attempt.tick()
  if attempt.speed is :practice { return }

  if attempt.state is :fallen(0) { @falls += 1 }
  if attempt.state is :across(0) {
    @is_new_best = @logbook.record(attempt.crossing.rope, u16(attempt.crossing.points().total()))
    if @is_new_best { @is_unsaved = true }
  }
}

// Whatever keys came before it, a tick is one tick's worth of walking and leaning, or else none. So
// all that's proved of a crossing's tick holds of the game that's played.
spec fn is_a_tick_after(now: Attempt, before: Attempt) -> Bool {
  (walker, was) = (now.crossing.walker, before.crossing.walker)
  if before.state is :stepping_out(_) | :under_way {
    now.crossing.ticks == before.crossing.ticks + 1
      and walker.walked <= was.walked + 1
      and (walker.lean - was.lean).abs() <= 6 * degree
      and walker == was.after_tick(before.crossing.wind.push())
  } else {
    identical(now.crossing, before.crossing)
  }
}

// Whether the last tick reached the far platform, with a best still to save.
pub fn Game.is_save_due(self) -> Bool {
  @is_unsaved and @stage is :rope(attempt) and attempt.state is :across(0)
}

// Takes in what a save found in the file, where another game may have left better scores.
pub fn Game.note_save(edit self, found: Logbook) {
  claim @logbook == (old @logbook).merged(found) and identical(@stage, old @stage)

  if @stage is :rope(attempt)
      and found.has_reached(attempt.crossing.rope, attempt.crossing.points().total()) {
    @is_new_best = false
  }

  @logbook = @logbook.merged(found)
  @is_unsaved = false
}

// **Practice differs only in speed.** If a real crossing and a practice are in step, any key leaves
// them so, until the player leaves or goes on from the platform. Going back after a fall leaves
// them in step too, and both are then practice.
pub fn keys_keep_practice_in_step(real: Game, practice: Game, key: Command) -> ProofOnly<Bool> {
  proved require are_in_step(real, :full, practice)
  claim result

  var fast = real, slow = practice
  fast.press(key)
  slow.press(key)

  outcome = if real.stage is :rope(attempt) { attempt.crossing.outcome() } else { none }
  is_leaving = key is :leave or (key is :go_on and outcome == :across)
  proof_only(
    if key is :go_back and outcome == :fell {
      are_in_step(fast, :practice, slow)
    } else {
      are_in_step(fast, :full, slow) or (is_leaving and slow.stage is :board(_))
    }
  )
}

// So does a tick.
pub fn ticks_keep_practice_in_step(real: Game, practice: Game) -> ProofOnly<Bool> {
  proved require are_in_step(real, :full, practice)
  claim result

  var fast = real, slow = practice
  fast.tick()
  slow.tick()
  proof_only(are_in_step(fast, :full, slow))
}

// Whether one game is on a rope at this speed, and the other is practicing in step with it.
pub spec fn are_in_step(game: Game, speed: Speed, practice: Game) -> Bool {
  game.stage is :rope(first)
    and practice.stage is :rope(second)
    and first.speed == speed
    and second.speed is :practice
    and second.is_in_step_with(first)
}
