// Makes tables and characters for the other tests.
import cli
import system { FakeEnv }
import ./drawings { Character }
import ./loading
import ./rings { Ring }
import ./strobe { Strobe }
import ./turns { FigureCount }
import ./turntable { Turntable }

// A table with one ring, whose character has the poses in `drawing`.
pub fn table_of(drawing: Str, count: FigureCount, dials: Strobe = Strobe {}) -> Turntable {
  Turntable.new(dials, [Ring.new(Character.new("test", drawings.read_poses(drawing)), count)])
}

data Arguments { files: List<cli.File> }

Arguments is cli.Cli { files as "FILE" }

// Loads these files from the test's disk, as if they were named on the command line.
pub fn load_files(names: [Text]) -> List<Character> {
  with Env = FakeEnv.new() {
    Env.arguments = copy names
    arguments = cli.read<Arguments>("strobe") catch _ { panic("the names are good") }
    loading.load(arguments.files)
  }
}
