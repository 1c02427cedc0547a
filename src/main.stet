import cli
import io
import ./collectors { Collector }
import ./game { Game }
import ./market { Market }
import ./morning { Morning }
import ./screens

// The Much Resold Vase: haggle over four curios with three computer dealers, until noon.
data Options {
  seed: u64?,  // replay the morning with this number
}

Options is cli.Cli

// A collector's price can be read in three ways, and each has its own uses.
claim never uses Collector.pays_at_noon except [Morning.welcome_collectors]
claim never uses Collector.expected_by except [Morning.open, Morning.propose]
claim never uses Collector.known_to except [Collector.expected_by, screens.known_to_player]

// Coins move only when a lot closes in one of the two proved ways, when a dealer agrees to a deal,
// and when the collectors come.
claim never uses Market.sell except [Morning.close_by_appraisal, Morning.close_by_player]
claim never uses Morning.close_by_appraisal except [Game.let_seller_choose]
claim never uses Morning.close_by_player except [Game.hear, Game.wait_for_noon]
claim never uses Market.sell_promise except [Morning.propose]
claim never uses Morning.propose except [Game.put_to_dealer]
claim never uses Game.put_to_dealer except [Game.offer, Game.take_price]
claim never uses Market.sell_to_collector except [Morning.welcome_collectors]

fn show(lines: [Text]) { io.write_stdout(lines.map(line => "{line}\n").join("")) }

fn play(seed: u64) {
  var game = Game(seed), input = io.stdin()
  while not game.has_quit {
    show(game.take_output())
    line = input.read_line() else {
      game.wait_for_noon()
      break
    }

    game.hear(line.utf8_lossy())
  }

  show(game.take_output())
}

fn main() -> u8 {
  options = cli.read<Options>("vase") catch e { return cli.report(e) }

  // A short seed is easy to type in again.
  play(options.seed else u64(Random.below(1_000_000))) catch e { return io.report(1, "vase: {e}") }
  0
}
