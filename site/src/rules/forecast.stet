// What can be told about a cable before anyone steps on it.
import ./bridge
import ./cable { Cable }
import ./design { Design, Role }
import ./gorges { Gorge }
import ./grass { Force }

// How hard one mark is pulled, and the most that it bears before a strand there gives way.
pub data Margin { mark: Size, bears: Int, pull: Force }

pub fn Margin.is_short(self) -> Bool { @pull > @bears }

pub fn margins(cable: Cable, pulls: [Force]) -> List<Margin> {
  List.filled_by(pulls.size, mark => Margin {
    mark,
    bears: cable.sections[mark].safe_pull(),
    pull: pulls[mark],
  })
}

// The mark that has the least to spare at its worst moment.
pub fn tightest(gorge: Gorge, design: Design, role: Role) -> Margin {
  all = margins(bridge.make_cable(gorge, design, role), bridge.peak_pulls(gorge, design, role))
  all.min_by(margin => margin.bears - margin.pull) else panic("a cable has marks")
}
