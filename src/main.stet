// Keep Every Hoop Up: a drafting duel, played a line at a time.
import cli
import io
import tasks
import ./duel { Duel, Reply }
import ./rival { Skill }

// Draft hoops against the computer, then write a routine that keeps them up.
data Options {
  seed: Int?,           // play deal number N, and not a random one
  rival: Skill = :pro,  // how well the computer drafts
}

Options is cli.Cli { rival as "--rival" }

// Keeps a random deal's number short enough to type again.
const random_deals = 1_000_000

const line_time = 250ms
const longest_show = 15s

fn print(lines: [Text]) {
  for line in lines { Console.print(line) }
}

// On a terminal, the show unfolds a line at a time. A very long one speeds up.
fn print_paced(lines: [Text]) {
  if not Terminal.is_terminal(:output) { return print(lines) }

  // Each line is timed from the start, so that late wakeups and slow drawing don't add up.
  start = Clock.monotonic()
  length = min(line_time * lines.size, longest_show)
  for at, line in lines {
    Console.print(line)
    wait = start + length * (at + 1) / lines.size - Clock.monotonic()
    if wait > 0s { _ = tasks.sleep(wait) }
  }
}

fn main() -> u8 {
  options = cli.read<Options>("hoops") catch e { return cli.report(e) }
  var duel = Duel.new(options.seed else Random.below(random_deals), options.rival)
  print(duel.opening())

  var input = io.stdin()
  while not duel.has_left() {
    line = input.read_line() catch e { return io.report(2, "hoops: {e}") }
    reply = if line is some(typed) { duel.respond(typed) } else { Reply.answer(duel.quit()) }
    if reply is :show(_) { print_paced(reply.lines()) } else { print(reply.lines()) }
  }

  0
}
