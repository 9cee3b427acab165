// The command line. The comments in these types are its help.
import cli
import ./pyramids { GroupSize }

// Stores a long series of readings, and charts any part of it from a few of them.
pub type Command =
  | init(store: cli.File, InitOptions)     // make an empty store
  | add(store: cli.File, file: cli.File?)  // add lines of TIME,VALUE from a file or standard input
  | info(store: cli.File)                  // say what a store holds

pub Command is cli.Cli

pub data InitOptions {
  block_size: GroupSize = 256,  // readings in each of the smallest blocks
  fanout: GroupSize = 16,       // blocks in each larger block
}

pub InitOptions is cli.Cli
