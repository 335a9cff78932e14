import cli

// Keeps tonight's observing plan in step with a folder of submitted blocks.
data Options {}

Options is cli.Cli

fn main() -> u8 {
  _ = cli.read<Options>("dropsched") catch e { return cli.report(e) }
  0
}
