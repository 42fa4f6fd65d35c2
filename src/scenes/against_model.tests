// Random commands, whose replies are compared with those of ../model.tests.
import random { Rng }
import server/scenarios
import ../model { Attempt, Command, Model }
import ../random_commands
import ./harness { cut_power_and_restart, send, with_server }

with scenarios

fn compare(connection: Str, command: Command, edit plain: Model, edit attempt: Attempt) {
  reply = send(connection, command.line())
  expected = plain.reply(edit attempt, command) catch refused {
    expect reply.starts_with("ERR {refused.word} ")
    return
  }

  expect reply == expected
}

// At each turn, one of two clients sends the commands that `draw` gives for that turn and for its
// own attempt. The power fails two thirds of the way through.
fn compare_two_clients(seed: u32, turns: Size, draw: fn(edit Rng, Int, Attempt) -> List<Command>) {
  with_server(() => {
    var rng = random.new(seed), plain = Model(), attempts = [Attempt(), Attempt()], restarts = 0
    for turn in 0..turns {
      if turn == turns * 2 / 3 {
        cut_power_and_restart()
        attempts = [Attempt(), Attempt()]
        restarts += 1
      }

      client = rng.below(2)
      for command in draw(edit rng, turn, attempts[client]) {
        compare("client-{client}-{restarts}", command, edit plain, edit attempts[client])
      }
    }
  })
}

test "two clients who add, search and derive get the plain model's replies" (seed: u32) {
  compare_two_clients(seed, 120, (edit rng, turn, attempt) => {
    if turn < 8 { return [random_commands.addition(edit rng)] }
    [random_commands.for_deriving(edit rng, attempt)]
  })
}

test "two clients who withdraw what the other builds on get the plain model's replies" (seed: u32) {
  compare_two_clients(seed, 60, (edit rng, turn, _) => {
    if turn == 0 { return random_commands.before_withdrawing() }
    random_commands.for_withdrawing(edit rng)
  })
}
