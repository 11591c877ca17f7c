// What's measured at one step of a schedule.
import ./conditions { Conditions }
import ./domains { Domains }
import ./magnet { Magnet }
import ./schedule { Step }
import ./statistics { Estimate, mean, summarize }

// The first five quantities are per arrow, in units where Boltzmann's constant is 1.
pub data Reading {
  step: Step,
  magnetization: Estimate,
  absolute_magnetization: Estimate,
  energy: Estimate,
  heat_capacity: Estimate,
  susceptibility: Estimate,  // from the variance of |m|, so that it peaks at the transition
  binder: Estimate?,         // none if m was always 0
  domain_count: F64,
  largest_domain: F64,    // as a share of the arrows
  correlation_time: F64,  // in sweeps, and 0.5 if they're independent
  independent_samples: Int,
}

// Finding the domains costs more than a sweep does, so it's only done this often.
const sweeps_per_census = 10

// The samples of one step, one for each sweep.
pub type Recording {
  conditions: Conditions,
  arrow_count: Size,
  m: List<F64> = [],
  energy: List<F64> = [],
  censuses: List<Domains> = [],
}

pub fn Recording.new(conditions: Conditions, arrow_count: Size) -> Recording {
  Recording { conditions, arrow_count }
}

pub fn Recording.add(edit self, magnet: Magnet) {
  if @m.size % sweeps_per_census == 0 { @censuses.push(domains.find(magnet)) }

  arrows = F64(@arrow_count)
  @m.push(F64(magnet.spin_sum()) / arrows)
  @energy.push(@conditions.energy(magnet) / arrows)
}

pub fn Recording.reading(self) -> Reading {
  claim result.step == @conditions.step

  // The lower of the two counts stands, unless the energy never changed.
  spec of_order = summarize(@m.map(m => m.abs()))
  spec of_energy = summarize(@energy)
  claim result.independent_samples == whole_samples(
    if of_energy.varies {
      min(of_order.independent, of_energy.independent)
    } else {
      of_order.independent
    }
  )

  absolute = @m.map(m => m.abs())
  order = summarize(absolute)
  energy = summarize(@energy)

  // The slower of the two decides. The sign of m doesn't count, since nothing else depends on it,
  // and nor does an energy that can't change, as with no couplings.
  independent = if energy.varies {
    min(order.independent, energy.independent)
  } else {
    order.independent
  }

  arrows = F64(@arrow_count)
  temperature = @conditions.temperature()
  Reading {
    step: @conditions.step,
    magnetization: summarize(@m).mean,
    absolute_magnetization: order.mean,
    energy: energy.mean,
    heat_capacity: variance(@energy).times(arrows / (temperature * temperature)),
    susceptibility: variance(absolute).times(arrows / temperature),
    binder: binder_cumulant(@m),
    domain_count: mean(@censuses.map(census => F64(census.count))),
    largest_domain: mean(@censuses.map(census => F64(census.largest))) / arrows,
    correlation_time: F64(@m.size) / (2.0 * independent),
    independent_samples: whole_samples(independent),
  }
}

// Rounds down, but not for a rounding error, so that n independent sweeps are n samples.
fn whole_samples(independent: F64) -> Int {
  (independent + 1e-6).floor().to_int() else panic("a count of sweeps fits")
}

fn variance(series: [F64]) -> Estimate {
  center = mean(series)
  summarize(series.map(x => (x - center).powi(2))).mean
}

// U = 1 - <m⁴> / 3<m²>², which is 2/3 in an ordered magnet and 0 in a disordered one.
fn binder_cumulant(magnetizations: [F64]) -> Estimate? {
  second = mean(magnetizations.map(m => m.powi(2)))
  fourth = mean(magnetizations.map(m => m.powi(4)))
  if second == 0.0 { return none }

  // To first order, U's error is that of the average of each sample's effect on it.
  effects = magnetizations.map(
    m => (2.0 * fourth * m.powi(2) / second - m.powi(4)) / (3.0 * second * second)
  )
  Estimate { value: 1.0 - fourth / (3.0 * second * second), error: summarize(effects).mean.error }
}
