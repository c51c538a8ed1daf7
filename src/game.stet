// A whole sitting: the board, and the crossings that start from it. Keys come in by `choose` and
// `press`, and time only by `tick`.
import random
import ./crossing { Crossing, Move }
import ./logbook { Logbook }
import ./rope { Rope, last_rope }
import ./walker { degree }

// What a key can do on the board, and away from it.
pub type Choice = up | down | cross | practice
pub type Command = move(Move) | pause | go_on | go_back | leave

// Practice has the very same ticks as any crossing, and only waits longer between them.
pub table Mode | tick_time: Duration {
  board        | walker.tick_time
  full_speed   | walker.tick_time
  practice     | walker.tick_time * 2
}

pub type Game {
  seed: u64,
  // The seed of this try's wind, from which a retry's is made.
  wind_seed: u64,
  pub readonly mode: Mode = :board,
  // On the board, this is the first try at the selected rope, which has yet to begin.
  pub readonly crossing: Crossing,
  // A crossing from the board or from a checkpoint starts paused, so that it waits for the player.
  pub readonly is_paused: Bool = true,
  pub readonly logbook: Logbook,
  // Whether the latest crossing to be finished set a best.
  pub readonly is_new_best: Bool = false,
  // Whether the logbook has a best that isn't known to be in its file.
  pub readonly is_unsaved: Bool = false,
  pub readonly falls: Size = 0,
  // How long the fall or the cheering has been going on.
  pub readonly ticks_since_end: Size = 0,
}
  claim if @mode is :board { @is_paused and @crossing.is_at_start() }
  // **A locked rope can't be crossed for points.** The rope before it has to have a best.
  claim if @mode is :full_speed and @crossing.rope > 1 {
    @logbook.best(@crossing.rope - 1) is not none
  }
  // **Going back is always practice.**
  claim if @crossing.went_back_to is not none { @mode is :practice }
  // **A finish at full speed always counts,** and so opens the next rope.
  claim if @mode is :full_speed and @crossing.outcome() == :across {
    @logbook.best(@crossing.rope) is some(best) and best >= @crossing.points().total()
  }
  claim if @crossing.outcome() is none { @ticks_since_end == 0 }
  // **No best is lost or lowered,** and only a tick or a save changes any.
  claim every method { @logbook.keeps(old @logbook) }
  claim every method except [tick, note_save] { @logbook == old @logbook }
  claim every method except [note_save] {
    if old @is_unsaved { @is_unsaved }
  }
  claim every method except [tick] { @falls == old @falls }
  // **One speed from start to end,** unless the walker goes back after a fall. Practice can't turn
  // into a real crossing along the way.
  claim every method {
    @mode == old @mode
      or (@crossing.is_at_start() and @crossing.went_back_to is none)
      or (@mode is :practice and (old @crossing).outcome() == :fell)
  }

pub fn Game.new(seed: u64, logbook: Logbook = Logbook.new()) -> Game {
  rope = logbook.highest_open()
  wind_seed = first_seed(seed, rope)
  Game { seed, wind_seed, crossing: Crossing.new(rope, wind_seed), logbook }
}

// The rope that's being crossed, or is selected on the board.
pub fn Game.rope(self) -> Rope { @crossing.rope }

pub fn Game.is_on_rope(self) -> Bool { @crossing.outcome() is none }

pub fn Game.pause(edit self) {
  claim identical(@crossing, old @crossing)

  if @is_on_rope() { @is_paused = true }
}

pub fn Game.choose(edit self, choice: Choice) {
  claim if old @mode is :board { @crossing.is_at_start() } else { identical(self, old self) }

  // The rope that's taken has the same wind, whether it's for practice or not.
  claim if choice is :cross | :practice { @is_in_step_with(old self) }

  if @mode is not :board { return }
  match choice {
    :up => if @rope() > 1 { @select(@rope() - 1) }
    :down => if @rope() < last_rope { @select(@rope() + 1) }
    :cross => if @logbook.is_open(@rope()) { @mode = :full_speed }
    :practice => @mode = :practice
  }
}

pub fn Game.press(edit self, command: Command) {
  // **Keys take no time.** On the rope, no key moves the walker, the pole, the wind or the clock.
  // The only way off it is to leave for the board from a pause.
  claim if (old self).is_on_rope() {
    if command is :leave and old @is_paused {
      @mode is :board
    } else {
      @mode == old @mode and @crossing.is_same_moment(old @crossing)
    }
  }

  // **One key retries,** on the same rope, at the same speed and at no cost in points.
  claim if (old @crossing).outcome() == :fell and command is :go_on {
    @is_on_rope()
      and not @is_paused
      and @crossing.is_at_start()
      and @crossing.rope == old @crossing.rope
      and @mode == old @mode
      and @logbook == old @logbook
  }

  // **Going back** takes a fall. It waits at the checkpoint in practice, and isn't a new try.
  claim if command is :go_back {
    if (old @crossing).outcome() == :fell {
      @crossing.is_back_at_checkpoint_of(old @crossing)
        and @is_on_rope()
        and @is_paused
        and @mode is :practice
        and @wind_seed == old @wind_seed
    } else {
      identical(self, old self)
    }
  }

  // From the far platform, the same key leads to a longer rope, or else to the board.
  claim if (old @crossing).outcome() == :across and command is :go_on {
    @crossing.is_at_start()
      and if old @mode is :full_speed and old @crossing.rope < 8 {
        @mode is :full_speed
          and @crossing.rope == old @crossing.rope + 1
          and @crossing.meters() > (old @crossing).meters()
      } else {
        @mode is :board
      }
  }

  // The board then has the rope that was practiced selected, or else the highest open one.
  claim if old @mode is not :board and @mode is :board {
    @rope() == if old @mode is :practice { (old self).rope() } else { @logbook.highest_open() }
  }

  if @mode is :board { return }
  match (command, @crossing.outcome()) {
    (:leave, none) if not @is_paused => {}
    (:leave, _) => @return_to_board()
    (:go_back, some(:fell)) => @go_back()
    (:go_back, _) => {}
    (_, none) => {
      if command is :move(move) { @crossing.make_move(move) }
      @is_paused = command is :pause and not @is_paused
    }
    (:go_on, some(:fell)) => @start(@rope(), retry_seed(@wind_seed))
    (:go_on, some(:across)) => match @next_rope() {
      some(rope) => @start(rope, first_seed(@seed, rope))
      none => @return_to_board()
    }
    (:move(_) | :pause, some(_)) => {}
  }
}

// The rope that the far platform leads to, or none if it leads to the board.
pub fn Game.next_rope(self) -> Rope? {
  if @mode is :practice { none } else { Rope.of(@rope() + 1) }
}

// This is the same try, so a retry's wind is still made from the same seed.
fn Game.go_back(edit self) {
  proved require @crossing.outcome() == :fell

  @crossing.go_back()
  @ticks_since_end = 0
  @is_paused = true
  @mode = :practice
}

fn Game.return_to_board(edit self) {
  @select(if @mode is :practice { @rope() } else { @logbook.highest_open() })
}

// Shows the board, with this rope selected.
fn Game.select(edit self, rope: Rope) {
  @wind_seed = first_seed(@seed, rope)
  @crossing = Crossing.new(rope, @wind_seed)
  @ticks_since_end = 0
  @is_paused = true
  @mode = :board
}

fn Game.start(edit self, rope: Rope, wind_seed: u64) {
  proved require @mode is :practice or (@mode is :full_speed and @logbook.is_open(rope))

  @wind_seed = wind_seed
  @crossing = Crossing.new(rope, wind_seed)
  @ticks_since_end = 0
  @is_paused = false
}

// Each rope has its own draw from the sitting's seed, so its wind is the same however it's reached.
fn first_seed(seed: u64, rope: Rope) -> u64 {
  var rng = random.new(seed)
  for _ in 1..rope { _ = rng.next() }
  rng.next()
}

fn retry_seed(last_seed: u64) -> u64 {
  var rng = random.new(last_seed)
  rng.next()
}

pub fn Game.tick(edit self) {
  claim @crossing.ticks
    == old @crossing.ticks + if (old self).is_on_rope() and not old @is_paused { 1 } else { 0 }

  // Whatever keys came before it, a tick is one tick's worth of walking and leaning.
  claim @crossing.walker.walked <= old @crossing.walker.walked + 1
  claim (@crossing.walker.lean - old @crossing.walker.lean).abs() <= 6 * degree

  // So all that's proved of a crossing's tick holds of the game that's played.
  claim if @crossing.ticks == old @crossing.ticks {
    identical(@crossing, old @crossing)
  } else {
    @crossing.walker == (old @crossing.walker).after_tick((old @crossing.wind).push())
  }

  // **Only a finish at full speed sets a best,** on its own rope and for its own points, and
  // never after going back.
  claim every other: Rope {
    if @logbook.best(other) != (old @logbook).best(other) {
      old @mode is :full_speed
        and old @crossing.went_back_to is none
        and (old self).is_on_rope()
        and @crossing.outcome() == :across
        and other == @crossing.rope
        and @logbook.best(other) is some(best)
        and best == @crossing.points().total()
    }
  }

  claim @mode == old @mode
  claim if @mode is :practice { @falls == old @falls }

  // A new best is saved in the very tick that sets it.
  claim if @logbook != old @logbook { @is_save_due() }

  if @is_paused { return }
  if not @is_on_rope() {
    @ticks_since_end += 1
    return
  }

  rope = @rope()
  @crossing.tick()
  if @mode is :practice { return }

  match @crossing.outcome() {
    some(:across) => {
      @is_new_best = @logbook.record(rope, u16(@crossing.points().total()))
      if @is_new_best { @is_unsaved = true }
    }
    some(:fell) => @falls += 1
    none => {}
  }
}

// Whether the last tick reached the far platform, with a best still to save.
pub fn Game.is_save_due(self) -> Bool {
  @is_unsaved and @crossing.outcome() == :across and @ticks_since_end == 0
}

// Takes in what a save found in the file, where another game may have left better scores.
pub fn Game.note_save(edit self, found: Logbook) {
  claim @logbook == (old @logbook).merged(found) and identical(@crossing, old @crossing)

  if found.has_reached(@rope(), @crossing.points().total()) { @is_new_best = false }
  @logbook = @logbook.merged(found)
  @is_unsaved = false
}

// **Practice differs only in speed.** If a real crossing and a practice are in step, any key leaves
// them so, as does a tick (which is no key), until the player leaves or goes on from the platform.
// Going back after a fall leaves them in step too, and both are then practice.
pub fn practice_keeps_in_step(real: Game, practice: Game, key: Command?) -> ProofOnly<Bool> {
  proved require practice.is_practice_of(real)
  claim result

  var fast = real, slow = practice
  if key is some(command) {
    fast.press(command)
    slow.press(command)
  } else {
    fast.tick()
    slow.tick()
  }

  is_leaving = key is some(:leave) or (key is some(:go_on) and real.crossing.outcome() == :across)
  is_going_back = key is some(:go_back) and real.crossing.outcome() == :fell
  proof_only(
    if is_going_back {
      fast.mode is :practice and slow.mode is :practice and slow.is_in_step_with(fast)
    } else {
      slow.is_practice_of(fast) or (is_leaving and slow.mode is :board)
    }
  )
}

pub spec fn Game.is_practice_of(self, real: Game) -> Bool {
  @mode is :practice and real.mode is :full_speed and @is_in_step_with(real)
}

spec fn Game.is_in_step_with(self, other: Game) -> Bool {
  identical(@crossing, other.crossing)
    and @is_paused == other.is_paused
    and @wind_seed == other.wind_seed
}
