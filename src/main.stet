import cli
import random
import ./shore { Shore }

// Walking the Mangroves Seaward: defend a village from a rising sea by planting mangroves.
data Options {
  seed: u32?,  // play the shore and the weather that this number gives
}

Options is cli.Cli { seed as "--seed N" }

fn main() -> u8 {
  options = cli.read<Options>("mangroves") catch e { return cli.report(e) }
  var rng = random.new(options.seed else u32(Random.below(100_000)))
  Console.print("{Shore.new(edit rng).homes()} homes stand behind the shore.")
  0
}
