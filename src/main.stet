import cli
import random
import ./profile
import ./shore { Shore }

// Walking the Mangroves Seaward: defend a village from a rising sea by planting mangroves.
data Options {
  seed: u32?,  // play the shore and the weather that this number gives
}

Options is cli.Cli { seed as "--seed N" }

fn main() -> u8 {
  options = cli.read<Options>("mangroves") catch e { return cli.report(e) }
  var rng = random.new(options.seed else u32(Random.below(100_000)))
  coast = Shore.new(edit rng)
  for index, strip in coast.strips {
    Console.print(profile.draw(strip, index, coast.sea).join("\n"))
  }

  0
}
