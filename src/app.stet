// The state of the whole game. This module knows nothing about the screen.
import ./bench { Bench }
import ./missions { Mission, missions }

// There's a bench for each mission, and `current` is the position of the one that's chosen.
pub type App { benches: List<Bench>, pub readonly current: Size = 0 }

pub fn App.new() -> App {
  App { benches: missions.map(mission => Bench.new(mission.rules)) }
}

pub fn App.mission(self) -> read Mission { missions[@current] }

pub fn App.bench(self) -> edit Bench { @benches[@current] }
