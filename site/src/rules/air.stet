// An amount of air, in whole units. A unit is silver until it scores, and gold ever after.
pub data Air { silver: Size = 0, gold: Size = 0 }

pub fn Air.units(self) -> Int { @silver + @gold }

pub fn Air.is_empty(self) -> Bool { @units() == 0 }

// Many claims are worded by those two, so neither may overlook a color.
pub proof fn both_colors_count(air: Air) {
  claim air.units() == air.silver + air.gold
  claim air.is_empty() == (air == Air {})
}

pub fn Air.add(edit self, more: Air) {
  claim @silver == old @silver + more.silver and @gold == old @gold + more.gold

  @silver += more.silver
  @gold += more.gold
}

// Takes out this many units, or all that there are. Gold goes first, so that a leaking ring keeps
// the air that can still score.
pub fn Air.split_off(edit self, units: Size) -> Air {
  claim result.units() == min(units, old @units())
  claim @silver + result.silver == old @silver and @gold + result.gold == old @gold
  claim result.silver == 0 or @gold == 0

  gold = min(units, @gold)
  silver = min(units - gold, @silver)
  @gold -= gold
  @silver -= silver
  Air { silver, gold }
}

// Turns the silver to gold, and returns a point for each unit that turned.
pub fn Air.score(edit self) -> Size {
  claim result == old @silver
  claim @silver == 0 and @gold == old @units()

  points = @silver
  @gold += points
  @silver = 0
  points
}
