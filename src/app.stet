// The state of the whole game. This module knows nothing about the screen.
import ./bench { Bench }
import ./missions { Mission, missions }

pub type Screen = menu | bench

// There's a bench for each mission, and `current` is the position of the one that's chosen.
pub type App {
  pub readonly benches: List<Bench>,
  pub readonly current: Size = 0,
  pub screen: Screen = :menu,
}

pub fn App.new() -> App {
  App { benches: missions.map(mission => Bench.new(mission.rules)) }
}

pub fn App.mission(self) -> read Mission { missions[@current] }

pub fn App.bench(self) -> edit Bench { @benches[@current] }

// Chooses a later or an earlier mission, and wraps around at the ends of the list.
pub fn App.move_choice(edit self, steps: Int) {
  @current = (@current + steps).floor_mod(missions.size)
}
