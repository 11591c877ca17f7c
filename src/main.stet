import cli
import ./geometry { Edges, Shape, Side }

// Counts the sites of a lattice.
data Options { shape: Shape = :square, size: Side = 16 }

Options is cli.Cli { shape as "--shape" }

fn main() -> u8 {
  options = cli.read<Options>("magnet") catch e { return cli.report(e) }
  sites = geometry.site_count(options.shape, options.size)
    else return cli.report(cli.invalid("magnet", "that lattice has too many sites"))

  Console.print("{sites} sites")
  0
}
