// What can be told about a cable before anyone steps on it.
import ./bridge
import ./cable { Cable }
import ./design { Design, Role }
import ./gorges { Gorge }
import ./grass { Force }
import ./section { Section, cord_of, full_strain }
import ./wear { Wear }

// One cable as the year finds it, with the hardest pull that each of its marks will meet.
pub type Forecast {
  pub readonly gorge: Gorge,
  pub readonly design: Design,
  pub readonly wear: Wear,
  pub readonly role: Role,
  pub readonly cable: Cable,
  pub readonly pulls: List<Force>,
  // The cords that get a warning triangle.
  pub readonly overloaded: Set<Size>,
}

pub fn Forecast.new(gorge: Gorge, design: Design, wear: Wear, role: Role) -> Forecast {
  cable = bridge.standing_cable(gorge, design, wear, role)
  pulls = bridge.peak_pulls(gorge, design, role)
  overloaded = overloaded_cords(cable, pulls)
  Forecast { gorge, design, wear, role, cable, pulls, overloaded }
}

// The mark that has the least to spare at its worst moment.
pub fn Forecast.tightest(self) -> Margin {
  all = margins(@cable, @pulls)
  all.min_by(margin => margin.bears - margin.pull) else panic("a cable has marks")
}

// How hard one mark is pulled, and the most that it bears before a strand there gives way.
pub data Margin { mark: Size, bears: Int, pull: Force }

pub fn Margin.is_short(self) -> Bool { @pull > @bears }

pub fn margins(cable: Cable, pulls: [Force]) -> List<Margin> {
  List.filled_by(pulls.size, mark => Margin {
    mark,
    bears: cable.sections[mark].safe_pull(),
    pull: pulls[mark],
  })
}

// The cords that have a strand which these pulls overload.
fn overloaded_cords(cable: Cable, pulls: [Force]) -> Set<Size> {
  require pulls.size == cable.sections.size
  claim every cord: Size {
    result.has(cord)
      == (any mark, section in cable.sections { overloads(section, pulls[mark], cord) })
  }

  var cords = Set<Size>()
  for mark, section in cable.sections {
    for strand in 0..section.strands.size {
      if section.strain(strand, pulls[mark]) > full_strain { cords.add(cord_of(strand)) }
    }
  }

  cords
}

spec fn overloads(section: Section, pull: Force, cord: Size) -> Bool {
  any index, strand in section.strands {
    index / 3 == cord and section.load(index, pull) > strand.limit()
  }
}
