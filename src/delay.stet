// Why a feeder was off when its schedule didn't say that it had to be.

pub type Cause = load | heat | switching

// One feeder's extra minutes, by their cause.
pub data Delay { load: Size = 0, heat: Size = 0, switching: Size = 0 }

pub spec fn Delay.total(self) -> Int { @load + @heat + @switching }

// This is `before` with one more minute for the cause, if there is one, and no other change.
pub spec fn Delay.follows(self, before: Delay, cause: Cause?) -> Bool {
  @load == before.load + (if cause is some(:load) { 1 } else { 0 })
    and @heat == before.heat + (if cause is some(:heat) { 1 } else { 0 })
    and @switching == before.switching + (if cause is some(:switching) { 1 } else { 0 })
}

pub fn Delay.add_minute(edit self, cause: Cause) {
  match cause {
    :load => @load += 1
    :heat => @heat += 1
    :switching => @switching += 1
  }
}
