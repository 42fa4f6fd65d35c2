// Random commands, whose replies are compared with those of ../model.tests.
import random
import server/scenarios
import ../model { Attempt, Command, Model }
import ../random_commands
import ./harness { cut_power_and_restart, send, with_server }

with scenarios

fn compare(connection: Str, command: Command, edit plain: Model, edit attempt: Attempt) {
  reply = send(connection, command.line())
  expected = plain.reply(edit attempt, command) catch refused {
    expect reply.starts_with("ERR {refused.word} ")
    return
  }

  expect reply == expected
}

test "two clients get a plain model's replies to every command, across a power failure" (
  seed: u32,
) {
  with_server(() => {
    var rng = random.new(seed), plain = Model(), attempts = [Attempt(), Attempt()]
    for turn in 0..120 {
      if turn == 80 {
        cut_power_and_restart()
        attempts = [Attempt(), Attempt()]
      }

      client = rng.below(2)
      command = if turn < 8 {
        random_commands.addition(edit rng)
      } else {
        random_commands.next(edit rng, attempts[client])
      }

      compare("client-{client}-{turn / 80}", command, edit plain, edit attempts[client])
    }
  })
}

test "two clients who withdraw what the other builds on get the plain model's replies" (seed: u32) {
  with_server(() => {
    var rng = random.new(seed), plain = Model(), attempts = [Attempt(), Attempt()]
    for turn in 0..60 {
      if turn == 40 {
        cut_power_and_restart()
        attempts = [Attempt(), Attempt()]
      }

      client = rng.below(2)
      batch = if turn == 0 {
        random_commands.before_upkeep()
      } else {
        random_commands.upkeep(edit rng)
      }

      for command in batch {
        compare("client-{client}-{turn / 40}", command, edit plain, edit attempts[client])
      }
    }
  })
}
