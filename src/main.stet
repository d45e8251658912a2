// aeration --farm FILE --readings FOLDER --log FOLDER
import cli
import io
import settings
import ./advisor { Folders }
import ./farm { Farm }

// Decides when to run each grain bin's aeration fans.
data Options {
  farm: cli.File,      // the JSON file that lists the bins
  readings: cli.File,  // where the loggers write their files
  log: cli.File,       // where to log the decisions, in a file for each day
}

Options is cli.Cli {
  farm as "--farm FILE"
  readings as "--readings FOLDER"
  log as "--log FOLDER"
}

fn main() -> u8 {
  options = cli.read<Options>("aeration") catch e { return cli.report(e) }
  farm = settings.json_file<Farm>(options.farm.path()) catch e {
    return io.report(2, "aeration: {e}")
  }

  folders = Folders { readings: options.readings.path(), log: options.log.path() }
  advisor.run(farm, folders) catch e { return io.report(1, "aeration: {e}") }
  0
}
