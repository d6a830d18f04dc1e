// A fake terminal, disk and home folder, for the tests that call the real main.
import sockets { FakeSignals }
import system { FakeDisk, FakeEnv, FakeLog, FakeStdin, FakeStdout }
import unix { FakeTerminal }
import ./notebook_format

pub const home_notebook = "/tmp/.mole-notebook"

with Env = FakeEnv { vars: Map.of_pairs([("HOME", "/tmp")]) },
  Fs, Disk, FileInfo, FileControl = FakeDisk.new(),
  Log = FakeLog.new(),
  Signals = FakeSignals.new(),
  Stdin = FakeStdin { input: [], stays_open: true },
  Stdout, Console = FakeStdout.new(),
  Terminal = FakeTerminal.new()

pub fn saved_notebook() -> Notebook { notebook_format.decode(io.read(home_notebook)) }
