// The page's link to the world: commands wait here for the next frame, and a report comes back.
import ./report { Report }
import ./world { Command }

pub var latest: Report? = none
var commands: List<Command> = []

pub fn send(command: Command) { @commands.push(command) }

pub fn take_commands() -> List<Command> { replace(edit @commands, []) }

pub fn publish(news: Report) {
  if @latest != news { @latest = news }
}
