// README.md's restart by hand. test/importer.sh checks that the two have the same tick.
part of proved

fn tick_by_hand(edit winch: Winch, reading: Newtons?, requested: Rate, length: Int?) -> Command {
  was_running = winch.command is :run(_)
  command = winch.step(reading, requested, length)
  if was_running and command is :brake(_) { winch.stop() }
  command
}
