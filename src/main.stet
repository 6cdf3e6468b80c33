import cli
import io
import ./coasts { Coast }
import ./session { Session }

// Walking the Mangroves Seaward: defend a village from a rising sea by planting mangroves.
data Options {
  seed: u32?,           // play the shore and the weather that this number gives
  coast: Coast = :bay,  // the coast to defend
}

Options is cli.Cli { seed as "--seed N", coast as "--coast" }

fn print_lines(lines: [Text]) {
  for line in lines { Console.print(line) }
}

fn main() -> u8 {
  options = cli.read<Options>("mangroves") catch e { return cli.report(e) }
  var sitting = Session.new(options.seed else u32(Random.below(100_000)), options.coast)
  print_lines(sitting.opening())

  var input = io.stdin()
  while not sitting.is_over() {
    line = input.read_line() catch e { return io.report(2, "mangroves: {e}") }
    print_lines(sitting.respond((line else break).utf8_lossy()))
  }

  0
}
