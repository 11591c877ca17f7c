// Every reading as CSV, for plotting. No cell ever needs quotes.
import ./placings { Average }
import ./schedule { show }
import ./statistics { Estimate }

const header =
  "size,method,arrows,temperature,field,m,m_error,abs_m,abs_m_error,energy,energy_error,"
    + "heat_capacity,heat_capacity_error,susceptibility,susceptibility_error,binder,binder_error,"
    + "domains,largest_domain,tau,samples"

pub fn csv(averages: [Average]) -> Text {
  var text = "{header}\n"
  for average in averages {
    for reading in average.readings {
      cells: List<Text> = [
        "{average.grid.size},{average.method.name},{average.arrow_count()}",
        show(reading.step.temperature),
        show(reading.step.field),
        two_cells(reading.magnetization),
        two_cells(reading.absolute_magnetization),
        two_cells(reading.energy),
        two_cells(reading.heat_capacity),
        two_cells(reading.susceptibility),
        reading.binder.map(binder => two_cells(binder)) else ",",
        "{reading.domain_count},{reading.largest_domain}",
        "{reading.correlation_time},{reading.independent_samples}",
      ]

      text.add("{cells.join(",")}\n")
    }
  }

  text
}

fn two_cells(estimate: Estimate) -> Text { "{estimate.value},{estimate.error}" }
