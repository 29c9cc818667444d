// Keep Every Hoop Up: a drafting duel, played a line at a time.
import cli

// Draft hoops against the computer, then write a routine that keeps them up.
data Options {}

Options is cli.Cli

fn main() -> u8 {
  _ = cli.read<Options>("hoops") catch e { return cli.report(e) }
  0
}
