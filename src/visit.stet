// The timetable of one visit: who is at the door, and who comes or goes, at any minute of it.

pub const shadow_delay = 10

pub type Stay = Size where it >= 1

// `elapsed` counts minutes from the owner's arrival, and is negative before it. Each stay is how
// many minutes that one means to spend at the door in all.
pub data Visit { elapsed: Int, owner_stay: Stay, shadow_stay: Stay }

pub type Stage = expected | owner_here | shadow_on_the_way | shadow_here | over | united
pub type Event = owner_arrives | owner_leaves | shadow_arrives | shadow_leaves | they_meet

pub fn Visit.stage(self) -> Stage {
  claim (result == :united) == (@elapsed >= 10 and @owner_stay >= 10)
  claim (result == :owner_here) == (0 <= @elapsed < min(@owner_stay, 10))

  // No shadow is early, and no visit is finished before its shadow has come.
  claim (result is :shadow_here | :over | :united) == (@elapsed >= 10)

  if @elapsed < 0 { return :expected }
  if @elapsed < shadow_delay {
    return if @elapsed < @owner_stay { :owner_here } else { :shadow_on_the_way }
  }

  if @owner_stay >= shadow_delay { return :united }
  if @elapsed - shadow_delay < @shadow_stay { :shadow_here } else { :over }
}

// How many more minutes whoever is at the door means to stay.
pub fn Visit.to_spare(self) -> Int {
  require @stage() is :owner_here | :shadow_here

  // There's always this minute, and when the spare ones are up, so is their stay.
  claim result >= 1
  claim @elapsed + result == if @stage() == :owner_here { @owner_stay } else { 10 + @shadow_stay }

  if @elapsed < shadow_delay {
    @owner_stay - @elapsed
  } else {
    shadow_delay + @shadow_stay - @elapsed
  }
}

// Returns what happens as this minute begins.
pub fn Visit.event(self) -> Event? {
  claim (result == :owner_arrives) == (@elapsed == 0)

  // The shadow comes exactly ten minutes after its owner, however long the owner stayed.
  claim (result == :shadow_arrives or result == :they_meet) == (@elapsed == 10)
  claim (result == :they_meet) == (@elapsed == 10 and @owner_stay >= 10)

  match @stage() {
    :owner_here if @elapsed == 0 => :owner_arrives
    :shadow_on_the_way if @elapsed == @owner_stay => :owner_leaves
    :shadow_here if @elapsed == shadow_delay => :shadow_arrives
    :united if @elapsed == shadow_delay => :they_meet
    :over if @elapsed - shadow_delay == @shadow_stay => :shadow_leaves
    else => none
  }
}
